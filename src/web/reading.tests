// Reads a page as a person would: its tables, its links and its forms.
import server/scenarios { Reply }

// The rows of the table that has this title, each as a map from a heading to the text under it.
pub fn table_in(page: Reply, title: Str) -> List<Map<Text, Text>> {
  rest = page.body.cut_text("<h2>{title}</h2>").1 else panic("the page has no {title}")
  rows = rest.cut_text("</table>").0.split_text("<tr").list()
  headings = cells_in(rows[1], "<th>")
  rows[2..].map(row => {
    cells = cells_in(row, "<td>")
    expect cells.size == headings.size
    Map.of_pairs(List.filled_by(cells.size, at => (headings[at], cells[at])))
  })
}

pub fn column_in(page: Reply, title: Str, heading: Str) -> Text {
  table_in(page, title).map(row => row[heading]).join(", ")
}

fn cells_in(row: Str, tag: Str) -> List<Text> {
  row.split_text(tag).list()[1..].map(cell => without_tags(cell))
}

pub data Link { label: Text, address: Text }

pub fn links_in(page: Reply) -> List<Link> {
  source_of(page).split_text("<a ").list()[1..].map(rest => {
    link = rest.cut_text("</a>").0
    Link { label: without_tags("<{link}"), address: attribute_in(link, "href") }
  })
}

// The address of the first link that has this label.
pub fn link_in(page: Reply, label: Str) -> Text {
  links = links_in(page)
  link = links.first_where(each => each.label == label) else panic("no link says {label}")
  copy link.address
}

// Where the first form of this class is posted.
pub fn action_in(page: Reply, class: Str) -> Text {
  source = source_of(page)
  form = source.cut_text("<form class=\"{class}\" method=\"post\"").1
    else panic("the page has no such form")
  attribute_in(form, "action")
}

// The address that a browser asks for when this is typed in the page's field for the ceiling.
pub fn with_ceiling(page: Reply, typed: Str) -> Text {
  source = source_of(page)
  form = source.cut_text(`method="get"`).1 else panic("the page has no field for a ceiling")
  fields = form.cut_text("</form>").0.split_text("<input").list()[1..].map(input => {
    is_hidden = input.contains(`type="hidden"`)
    value: Text = if is_hidden { attribute_in(input, "value") } else { typed }
    "{attribute_in(input, "name")}={value.percent_encode()}"
  })

  "{attribute_in(form, "action")}?{fields.join("&")}"
}

// The page's HTML, with every attribute in double quotes.
pub fn source_of(page: Reply) -> Text { page.body.replace("'", "\"") }

fn attribute_in(source: Str, name: Str) -> Text {
  rest = source.cut_text("{name}=\"").1 else panic("there's no {name}")
  rest.cut('"').0.replace("&amp;", "&")
}

// What a person sees of some HTML.
fn without_tags(source: Str) -> Text {
  source.split('<').map(piece => piece.cut('>').1 else piece).join("").trim()
}
