// The options of a run. Each field's comment is its line in --help.
import cli
import settings
import ./balance { Limits }

pub data Options {
  to: FolderName? = none,      // put new files in this folder of the store
  max_size: ByteSize? = none,  // split files over this size, such as 2G, and join quiet ones
  quiet_traffic: Size = 100,   // neighbors are quiet with at most this many recent edits
  batch: Count = 4096,         // commit at most this many lines together
  step: Count = 1024,          // copy at most this many pages between two batches
}

pub Options is cli.Cli { to as "--to FOLDER", max_size as "--max-size SIZE" }

pub type FolderName = Text where is_one_name(it), "must name a folder in the store"

fn is_one_name(text: Str) -> Bool { text is not "" | "." | ".." and not text.contains("/") }

pub type Count = Int where 1 <= it <= 1 << 56

pub data ByteSize { bytes: Int }

pub ByteSize is Shown, FromText {
  misfit = "must be a size, such as 500K or 2G"

  fn text(self) -> Text { "{@bytes}" }

  fn read(text: Str) -> ByteSize? {
    bytes = try settings.SizeBase.binary.parse_size(text)
    if bytes > 0 { ByteSize { bytes } } else { none }
  }
}

pub fn Options.limits(self) -> Limits? {
  Limits { max_size: try @max_size?.bytes, quiet_traffic: @quiet_traffic }
}
