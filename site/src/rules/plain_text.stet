// The confirmation as text, to paste into an email or a chat.
import ./catalog { shop_name }
import ./letter { Entry, Letter, RevisionSection }

const width = 52

pub fn plain_text(letter: Letter) -> Text {
  var blocks: List<List<Text>> = [[shop_name, "Order {letter.reference}, placed {letter.date}"]]
  if letter.revision is some(revision) {
    blocks[0].push(revision.title)
    blocks.push(heading("What has changed") + change_lines(revision))
  }

  if letter.caveat is some(caveat) { blocks[0].push(caveat) }
  blocks.push(["{letter.headline}."] + wrapped(letter.opening))
  if not letter.recipient.is_empty() { blocks.push(address_lines("Deliver to", letter.recipient)) }

  for parcel in letter.parcels {
    figures = (parcel.items + parcel.shares + [parcel.charge]).map(figure_line)
    address = address_lines("Addressed to", parcel.address)
    blocks.push(heading(parcel.title) + ["{parcel.arrives}."] + address + parcel.notes + figures)
  }

  if not letter.unavailable.is_empty() {
    blocks.push(
      heading("Unavailable, and not charged") + letter.unavailable.flat_map(shortage_lines)
    )
  }

  blocks.push(
    heading("Whole order") + (letter.totals + [letter.total] + letter.balance).map(figure_line)
  )
  for note in letter.footnotes { blocks.push(wrapped(note)) }
  blocks.map(lines => lines.join("\n")).join("\n\n") + "\n"
}

fn heading(title: Str) -> List<Text> { [title.upper_ascii(), "-".repeat(width)] }

fn address_lines(title: Str, address: [Text]) -> List<Text> {
  if address.is_empty() { [] } else { ["{title}:"] + address.map(line => "  {line}") }
}

fn figure_line(entry: Entry) -> Text {
  label = "  {in_ascii(entry.label)} "
  label + entry.detail.pad_start(max(width - label.size, 0))
}

fn change_lines(revision: RevisionSection) -> List<Text> {
  if revision.summary is some(summary) { return wrapped(summary) }
  revision.changes.flat_map(change => {
    ["  {change.label}"] + change.details.flat_map(detail => wrapped(detail, indent: "    "))
  })
}

fn shortage_lines(entry: Entry) -> List<Text> {
  ["  {in_ascii(entry.label)}"] + wrapped(entry.detail, indent: "    ")
}

// Some mail and chat systems garble a multiplication sign.
fn in_ascii(label: Str) -> Text { label.replace("×", "x") }

fn wrapped(sentence: Str, indent: Str = "") -> List<Text> {
  var lines = List<Text>()
  for word in sentence.words() {
    if edit lines.last() is some(line) and line.size + 1 + word.size <= width {
      line.add(" {word}")
    } else {
      lines.push("{indent}{word}")
    }
  }

  lines
}
