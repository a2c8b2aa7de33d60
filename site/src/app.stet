import icons { Icon }
import site
import widgets/dialog
import widgets/toasts
import ./navigation { Stage }
import ./session
import ./views/fresh_starts { StartOver }
import ./views/guide_stage { GuideStage }
import ./views/questions_stage { QuestionsStage }
import ./views/releases_stage { ReleasesStage }
import ./views/setup_stage { SetupStage }

const config = site.Config { base: "./" }

view Page() {
  <title>"Your own {session.product.name} upgrade guide"</title>
  <div class="page">
    <header class="masthead">
      <span class="wordmark">
        <Icon name={icons.bird}/>{session.product.name} <small>"Your own upgrade guide"</small>
      </span>
      <Stages/>
      <StartOver/>
    </header>
    <main>
      match navigation.stage {
        :releases => <ReleasesStage/>
        :setup => <SetupStage key={session.history}/>
        :questions => <QuestionsStage/>
        :guide => <GuideStage/>
      }
    </main>
    <dialog.ConfirmDialog/>
    <toasts.ToastList/>
  </div>
}

view Stages() {
  <nav class="stages no-print" aria-label="Interview">
    for stage in Stage.all {
      <button
        class="ghost"
        aria-label={stage.label}
        aria-current={if stage == navigation.stage { "step" }}
        disabled={Int(stage) > Int(navigation.furthest)}
        on.click={navigation.go(stage)}
      >
        <span class="ordinal wide-only">{Int(stage) + 1}</span>
        {stage.label}
      </button>
    }
  </nav>
}
