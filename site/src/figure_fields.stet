// The part of a post's form that has its figures. Nothing is sent until the whole post is.
import calls
import icons { Icon }
import page { Files }
import uploads
import ../../share/codes { FigureWords }
import ../../share/figure_limits { Caption, FileName, max_bytes, max_figures }
import ../../src/posts { Label }

// A file that has been chosen, dropped or pasted. It may not fit, and stays until it's removed, so
// that a post never goes without a figure that its author meant it to have.
pub data Chosen { key id: Int, file: File, name: Text, size: Int, caption: Text = "" }

pub fn choose(files: [File]) -> List<Chosen> {
  var chosen = List<Chosen>()
  for file in files {
    id = Random.below(1 << 50)
    chosen.push(Chosen { id, file, name: Files.name(file), size: Files.size(file) })
  }

  chosen
}

pub fn words_of(chosen: [Chosen]) -> List<FigureWords> {
  chosen.map(it => FigureWords { name: it.name, caption: it.caption })
}

// Fails with the reason if they don't fit. `kept` is how many figures the post has besides.
pub fn labels_for(chosen: [Chosen], kept: Int) -> List<Label> {
  if kept + chosen.size > max_figures { fail calls.invalid(figure_limits.too_many) }
  chosen.map(label_for)
}

fn label_for(figure: Chosen) -> Label {
  name = FileName.of(figure.name)
    else fail calls.invalid("“{figure.name}” has a name of over 200 characters.")
  if figure.size > max_bytes {
    fail calls.invalid("“{name}” is over {max_bytes.with_commas()} bytes.")
  }

  caption = Caption.of(figure.caption)
    else fail calls.invalid("Give “{name}” a caption of up to 500 characters.")
  Label { name, caption }
}

pub view FigureFields(edit chosen: List<Chosen>) {
  for at, figure in @chosen {
    <FigureRow
      file_name={figure.name}
      value={edit @chosen[at].caption}
      on.remove={@chosen.retain(other => other.id != figure.id)}
    >
      <img file={figure.file} alt=""/>
    </FigureRow>
  }
  <div class="row">
    <uploads.FileButton accept="image/png,image/jpeg" on.files={@chosen.append(choose(value))}>
      <Icon name={icons.image_plus}/>
      "Add figures"
    </uploads.FileButton>
    <small class="muted">
      "Or drop or paste them here. Up to four PNGs or JPEGs, of 5 MB each."
    </small>
  </div>
  if not @chosen.is_empty() and not uploads.sending.is_empty() {
    <progress
      aria-label="Sending figures"
      value={uploads.sending.sum(file => file.bytes_sent)}
      max={uploads.sending.sum(file => file.size)}
    ></progress>
  }
}

// `children` is the picture, and the other attributes are for its caption's field.
pub view FigureRow(file_name: Str, children: view(), on.remove, ...textarea) {
  <div class="figure-row">
    <div class="figure-frame">children()</div>
    <div>
      <label>
        <span class="file-name">"Caption for {file_name}"</span>
        <textarea required ...></textarea>
      </label>
    </div>
    <button
      type="button"
      class="ghost small icon"
      aria-label="Remove {file_name}"
      on.click={on.remove()}
    >
      <Icon name={icons.x}/>
    </button>
  </div>
}
