// Why a run stops early: a message for standard error, and one of the exit codes in README.md.
import cli
import io
import ./input { Mistake }

pub type Failure { pub readonly exit_code: u8, pub readonly message: Text }

pub fn mistake_in(file: cli.File, mistake: Mistake) -> Failure {
  Failure { exit_code: 1, message: "{file.text()}, line {mistake.line}: {mistake.message}" }
}

pub fn unreadable(problem: io.Error) -> Failure {
  Failure { exit_code: 2, message: problem.unquoted() }
}

// --out was refused, or the results couldn't be saved there.
pub fn unsaved(message: Str) -> Failure { Failure { exit_code: 3, message } }
