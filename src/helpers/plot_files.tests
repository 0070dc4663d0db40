// Files to post as figures.
import calls { Upload }
import server/scenarios { count_files_containing }
import ../../share/figure_limits { Caption, FileName, max_bytes }
import ../posts { Label, Pictures }

// A file on someone's device, with the caption that they give it.
pub data Plot { name: Text, caption: Text, bytes: List<u8> }

const png_start: [u8] = [0x89, 'P', 'N', 'G', 0x0d, 0x0a, 0x1a, 0x0a]
const jpeg_start: [u8] = [0xff, 0xd8, 0xff, 0xe0]

// Each file's bytes end in "pixels of" and its name, by which it can be found on the disk.
pub fn png(name: Str, caption: Str = "A plot") -> Plot {
  Plot { name, caption, bytes: concat([png_start, "pixels of {name}"]) }
}

pub fn jpeg(name: Str, caption: Str = "A plot") -> Plot {
  Plot { name, caption, bytes: concat([jpeg_start, "pixels of {name}"]) }
}

// This is one byte over the limit.
pub fn oversized(name: Str) -> Plot {
  plot = png(name)
  Plot { ..plot, bytes: plot.bytes + List.filled(5_000_001 - plot.bytes.size, u8(0)) }
}

pub fn arrivals() -> List<Plot> {
  [png("run_S235b.png", "Vertical component"), jpeg("spectrum.jpg", "S0173a/b compared")]
}

pub fn labels_of(plots: [Plot]) -> List<Label> {
  plots.map(plot => Label { name: FileName(plot.name), caption: Caption(plot.caption) })
}

// Each claims to be a PNG, and comes under a name that mustn't be kept.
pub fn files_of(plots: [Plot]) -> Pictures {
  Pictures {
    files: plots.map(plot => Upload<max_bytes> {
      client_file_name: "S9999z.png",
      client_content_type: "image/png",
      bytes: plot.bytes,
    }),
  }
}

pub fn bytes_of(plots: [Plot]) -> List<List<u8>> { plots.map(plot => copy plot.bytes) }

pub fn is_stored(name: Str) -> Bool { count_files_containing("pixels of {name}") > 0 }
