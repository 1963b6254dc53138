// Starts the built server in an empty folder, without PUBLIC_URL. It has to say so, and write
// nothing. A simulated server can't show that, since its data folder is made for it.
import exec
import io
import settings
import ./desk { check }

fn main() {
  program = settings.program("PROGRAM") else panic("PROGRAM isn't set")
  options = exec.Start {
    overrides: exec.any_environment(),
    settings: [
      exec.EnvVar { name: "MAIL_FROM", value: "desk@example.com" },
      exec.EnvVar { name: "SMTP", value: "log" },
    ],
  }

  ended = exec.run(program, options, timeout: 30s)
  check(ended.status is :exited(code) and code != 0, "it didn't exit with a failure")
  check(ended.error.contains("PUBLIC_URL"), "it didn't name the setting")
  check(io.list_names(".").is_empty(), "it wrote to the folder")
}
