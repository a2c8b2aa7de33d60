// Plans and words a guide as the page does, for the tests that read one.
import ./guide { Leg }
import ./history { Product }
import ./lines { Line }
import ./markdown
import ./stations { Switch, stations_of }
import ./wording { Chapter }

pub data WholeGuide { legs: List<Leg>, chapters: List<Chapter>, markdown: Text }

pub fn whole_guide(
  product: Product,
  file: [Line],
  have: Size,
  want: Size,
  chosen: [Text] = [],
  switched_on: [Switch] = [],
) -> WholeGuide {
  route = stations_of(product.releases, chosen, switched_on)
  legs = guide.plan(file, route, have, want)
  chapters = wording.write_chapters(legs, route, product, chosen)
  WholeGuide { legs, chapters, markdown: markdown.write(chapters, product, []) }
}
