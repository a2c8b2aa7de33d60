// Godwit, a made-up backup tool. Its history is read like any other, as the page is built.
import ./history { Product, Release }
import ./reading

pub const text: Str = embed "godwit.txt"
pub const product: Product = reading.read(text)
pub const releases: List<Release> = product.releases

pub fn position_of(version: Str) -> Size {
  releases.find_where(it => it.version == version) else panic("there's no such release")
}
