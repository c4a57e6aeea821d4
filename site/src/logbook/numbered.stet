// Keys that end in a number, as "total/540" and "challenge/7" do.
import page

// The number of each saved key that has this prefix.
pub fn saved_under(area: page.StorageArea, prefix: Str) -> List<Int> {
  Storage.keys(area).filter_map(key => key.strip_prefix(prefix)?.to_int())
}
