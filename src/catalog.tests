import codec
import ./traffic { Traffic }

// No field of this has its default, so each one shows in the bytes.
fn sample_catalog() -> Catalog {
  var catalog = Catalog(1024, Moment.epoch())
  catalog.ownership.split("m", 2)
  summary = Summary { items: 3, bytes: 40, pages: 1, traffic: Traffic { units: 5, period: 6 } }
  catalog.files[2] = FileEntry {
    folder: "annex",
    root: Link { address: :saved(7, 99), level: 0, summary },
    needs_shrinking: true,
    tag: 8,
    is_swollen: true,
    is_shrinking_automatic: true,
  }

  catalog.spares["annex"] = 9
  Catalog { ..catalog, place: "/srv/shop", commits: 10, replaced: [[Pin { file: 2, root: 4 }]] }
}

// A field is saved under its name, so renaming one would change these bytes.
const saved_sample =
  "d5f9996188441ebd56777e1da0cdde65e9e7ee2afa0a811468a202b815a9fd4001416d02640186b8"
    + "2ef058e263b36c4ea464bce00000e000e00286b82ef058e263b36c4ea464bc83b757447c2afa84f6"
    + "0944332f3eb5b50382846dcdde050601182800c2777d071863010145616e6e6578010861a102b82e"
    + "a9fd040282e76a766b00001900046245616e6e657809492f7372762f73686f70"

test "a catalog has the same bytes as in the stores that already exist" {
  expect codec.hex(sample_catalog().encode()) == saved_sample
  expect decode(try codec.from_hex(saved_sample)) == sample_catalog()
}
