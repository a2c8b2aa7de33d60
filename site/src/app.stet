import icons { Icon }
import site
import ./views/releases_stage { ReleasesStage }

const config = site.Config { base: "./" }

view Page() {
  <div class="page">
    <header class="masthead">
      <span class="wordmark">
        <Icon name={icons.bird}/>"Godwit" <small>"Your own upgrade guide"</small>
      </span>
    </header>
    <main><ReleasesStage/></main>
  </div>
}
