// Signing up and signing in, with all the rules for passwords.
import unicode
import server/account
import server/credentials
import server/listener
import server/rate
import ./names { Name }
import ./refusal { Refusal }
import ./state { State, database }
import ./wire

const sign_ups = rate.Rate { name: "sign-ups", n: 100, per: 1h }

// All bytes that aren't UTF-8 are read as this one character, so any others would match them.
const garbled: Char = '\u{fffd}'
const min_readable_chars = 8

pub fn join(connection: listener.Connection, typed_name: Str, password: Str) -> Name {
  claim if succeeds {
    any State.add_gardener(_, added, _) returned _ { added == result }
  }

  // What's saved is the hash of the whole password.
  claim before State.add_gardener(_, _, saved) {
    any account.check_and_hash(hashed, _) returned hash { hashed == password and hash == saved }
  }

  if "login {typed_name} {password}".size > wire.max_line_size { fail Refusal.long_password }
  name = names.parse(typed_name) else fail Refusal.bad_name
  if password.char_list().has(garbled) { fail Refusal.garbled_password }

  // This only saves the work of a hash. The change below decides who gets the name.
  if database.state().gardeners.has(name) { fail Refusal.name_taken }
  if not rate.spend(sign_ups, "{connection.source()}", 1) { fail Refusal.too_fast }
  hash = account.check_and_hash(password, account.PasswordRules {}) catch e {
    fail if e.status == 400 { Refusal.bad_password } else { refusal.for_trouble(e) }
  }

  state.change(garden => garden.add_gardener(name, hash))
  name
}

pub fn log_in(connection: listener.Connection, typed_name: Str, password: Str) -> Name {
  claim if succeeds { account.authenticate_conn returned :known(_) }

  // What's checked is the password that was typed, against the hash of the gardener who's let in.
  claim if succeeds { names.parse(typed_name) == result }
  claim before find_credentials(_, name) { names.parse(typed_name) == name }
  claim before credentials.wrap_password(_, tried) { tried == password.bytes }

  // Nobody gets in on a password that has lost some bytes, unless 8 characters are left to check.
  claim if succeeds and password.char_list().has('\u{fffd}') {
    unicode.nfc(password).char_list().count(c => c != '\u{fffd}') >= 8
  }

  if is_too_garbled(password) { fail Refusal.too_garbled_to_check }
  name = names.parse(typed_name) else fail Refusal.bad_name
  attempt = credentials.wrap_password(name, password)
  match account.authenticate_conn(
    connection.socket,
    attempt,
    _ => find_credentials(database.state(), name),
  ) {
    :known(_) => name
    :bad | :bad_with_reason(_) | :unknown | :expired => fail Refusal.wrong_password
    :down => fail Refusal.too_fast
    :failed(failure) => fail refusal.for_trouble(failure)
  }
}

// An old garden may have passwords that `join` would now refuse. They're checked in NFC, so they're
// counted in it too, or spelling an accent apart from its letter would make one seem longer.
fn is_too_garbled(password: Str) -> Bool {
  password.char_list().has(garbled)
    and unicode.nfc(password).char_list().count(c => c != garbled) < min_readable_chars
}

// Returns the name, the password's hash and the role, which is the same for everyone.
fn find_credentials(garden: State, name: Name) -> (Text, Text, Int)? {
  claim (result is none) == (garden.gardeners.row(name) is none)
  claim if result is some((_, hash, _)) { garden.gardeners.row(name)?.password_hash == hash }

  gardener = try garden.gardeners.get(name)
  (name, gardener.password_hash, 0)
}
