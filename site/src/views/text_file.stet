// Opens a text file, from a button or by a drop.
import icons { Icon }
import uploads
import widgets/toasts

// Returns none, and says why, if the file isn't plain text.
pub fn read(file: File) -> Text? {
  text = await Files.read_text(file)
  if text is some(found) and not found.has(0) { return text }
  toasts.show(
    "{Files.name(file)} isn't a plain text file. For a Word file or a PDF, copy its text and paste it.",
    kind: :error,
  )
  none
}

// A sheet of paper to type or paste on. `children` go beside its button.
pub view Paper(
  label: Str,
  text: Str,
  placeholder: Str,
  on.type: Text,
  on.open: Text,
  children: view(),
) {
  action open(files: List<File>) {
    restart if running

    file = files.first() else return
    if await read(file) is some(opened) { await on.open(opened) }
  }

  <uploads.DropZone class="paper editor" on.files={open(value)}>
    <header>
      <h2>{label}</h2>
      children()
      <uploads.FileButton
        class="ghost small"
        accept=".txt,.md,text/plain"
        multiple={false}
        on.files={open(value)}
      >
        <Icon name={icons.folder_open}/>"Open a text file"
      </uploads.FileButton>
    </header>
    <textarea
      aria-label={label}
      placeholder={placeholder}
      value={text}
      on.input={on.type(value)}
    ></textarea>
  </uploads.DropZone>
}
