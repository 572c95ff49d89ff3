// The lines that several commands print. Each may hold a portal's text.
import printf
import system
import ./outcomes { Outcome }
import ./parts { Code }

pub fn complain(message: Str) { Log.line("rma: {system.unquoted_line(message)}") }

pub fn say_closed(serial: Code, outcome: Outcome) {
  Console.print(printf.replace_control_chars("closed {serial}: {outcome}"))
}
