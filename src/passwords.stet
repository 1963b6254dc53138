// Choosing a password from a mailed link. The link opens the service's only web page.
import json { Json }
import markup
import settings
import server/account
import server/http { Anyone, NoLimit, Request, Response }
import server/mail
import server/members
import server/page
import server/password_reset
import server/verbs { Verbs }
import ./state { database }

// Where the mail comes from, and where its links lead. The client controls the Host header, so the
// address has to come from a setting.
pub data Letterhead { sender: Text, site: Text }

pub fn read_letterhead() -> Letterhead {
  site = settings.url("PUBLIC_URL") else fail settings.invalid("PUBLIC_URL", "it isn't set")
  sender = settings.text("MAIL_FROM") else fail settings.invalid("MAIL_FROM", "it isn't set")
  if not account.is_email(sender) { fail settings.invalid("MAIL_FROM", "it isn't an address") }
  Letterhead { sender: "{sender}", site: Str(site).trim_suffix("/") }
}

pub fn open_relay() -> mail.Relay {
  relay = mail.relay("SMTP")
  if settings.has("SMTP_LOGIN") { relay.with_login_from_env("SMTP_LOGIN") } else { relay }
}

pub fn add_routes(edit router: http.Router<Text>) {
  router.write("POST /forgot", forgot)
  router.with(members.slow, group => {
    group.read("GET /reset", show_form)
    group.write("POST /reset", choose)
  })

  router.background(send_links)
}

fn send_links() {
  Letterhead { sender, site } = settings.Given<Letterhead>.get()
  password_reset.mail_codes(
    sender,
    database,
    code => "To choose a new password, open this link within an hour:\n\n{site}/reset?code={code}\n",
    subject: "Your password for the quarantine desk",
    invitation_text: code => "To choose your password, open this link within a week:\n\n{site}/reset?code={code}\n",
    invitation_subject: "You're invited to the quarantine desk",
  )
}

data Forgotten is Json { name: Text }

// The answer is the same whether or not there's such a person. server/password_reset limits this
// route and `choose` by itself.
fn forgot(_: Anyone<NoLimit>, request: Request, forgotten: Forgotten) -> Response {
  password_reset.request_code(request, forgotten.name, database)
  http.empty(202)
}

data Link is http.Query { code: Text }

// This doesn't use up the code, since mail scanners open links.
fn show_form(_: Anyone, link: Link) -> Response {
  if not password_reset.is_valid_code(link.code, database) { return dead_link() }
  form(200, link.code, "Choose a password of at least 8 characters.")
}

data Choice is http.Form { code: Text, password: account.Password }

fn choose(_: Anyone<NoLimit>, request: Request, choice: Choice) -> Response {
  password_reset.finish(request, choice.code, choice.password, database, (_, _) => {
    reply(200, "<p>Your password is set, and you can log in with it now.</p>")
  }) catch e {
    match e.status {
      400 => form(400, choice.code, e.public_message())
      403 => dead_link()
      else => fail e
    }
  }
}

fn form(status: u16, code: Str, advice: Str) -> Response {
  reply(status, """
    <form method="post" action="reset">
      <p>{advice}</p>
      <input type="hidden" name="code" value="{code}">
      <label>Password <input type="password" name="password" autocomplete="new-password" required></label>
      <button>Save</button>
    </form>
    """)
}

fn dead_link() -> Response {
  reply(403, "<p>This link has expired or has been used. Ask for a new one.</p>")
}

fn reply(status: u16, body: Html) -> Response {
  html: Html = """
    <!doctype html>
    <html lang="en">
    <meta charset="utf-8">
    <meta name="viewport" content="width=device-width">
    <title>Quarantine desk</title>
    <h1>Quarantine desk</h1>
    {body}
    </html>
    """
  page.html(status, html).header("cache-control", "no-store")
}
