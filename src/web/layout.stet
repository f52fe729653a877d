// What every page has in common.
import error
import markup
import server/http { Response }
import server/page

// `problem` is why the last form was refused, if it was.
pub fn respond(status: u16, problem: Str?, actions: Html, content: Html) -> Response {
  notice: Html = if problem is some(text) {
    "<p class='problem' role='alert'>{text}</p>"
  } else {
    ""
  }

  page.html(status, """
    <!doctype html>
    <html lang="en">
    <meta charset="utf-8">
    <meta name="viewport" content="width=device-width, initial-scale=1">
    <title>Slotted Beacon Collision Lab</title>
    <link rel="stylesheet" href="/style.css">
    <header><h1><a href="/">Slotted Beacon Collision Lab</a></h1>{actions}</header>
    <main>{notice}{content}</main>
    </html>
    """)
}

pub fn error_page(failure: error.Error) -> Response {
  respond(failure.status, failure.public_message(), "", "<p><a href='/'>Back to your runs</a></p>")
}
