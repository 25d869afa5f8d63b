import cli
import error
import io
import json
import settings
import sockets
import system
import ./issuer { Issuer }
import ./locks { OutboxLock }
import ./outbox
import ./products { Config }
import ./readers
import ./status
import ./watcher

// Every issue goes through the function whose claims say when one may be published, and nothing
// else can touch the folders that hold them.
claim never uses outbox.Outbox.publish except [Issuer.update]

claim never uses files except [
  files.read,
  OutboxLock.hold,
  outbox.Outbox.publish,
  outbox.Outbox.make_durable,
  outbox.Outbox.link_latest,
]

// A forecast file is only opened in the ways that don't wait for another program's lease.
claim never uses io.Folder.open except [readers.open]
claim never uses io.Folder.is_open_for_writing except [readers.has_writer]

// Issues forecast products when enough members of an ensemble have arrived.
data Options {
  config: cli.File,  // the ensemble and its products, in JSON
  inbox: cli.File,   // the folder that forecast files arrive in
  out: cli.File,     // the folder to publish products in
  command: Command,
}

type Command =
  | watch   // keep issuing products as files arrive and deadlines pass
  | once    // issue what's due now, and exit
  | status  // show what each product is waiting for

Options is cli.Cli {
  config as "--config FILE"
  inbox as "--inbox FOLDER"
  out as "--out FOLDER"
  command as "COMMAND"
}

// `json_file` names only the innermost key, such as `step`, so a refusal adds the keys above that.
fn read_config(file: Path) -> Config {
  settings.json_file<Config>(file) catch refusal {
    keys = (refused_keys(file) catch _ { none }) else fail refusal
    fail error.other("{refusal}, at {system.unquoted_line(keys)}")
  }
}

// Finds where the first mistake is, as in file_hours[1].step. A pipe can't be read again.
fn refused_keys(file: Path) -> Text? {
  if io.stat(file)?.kind != :file { return none }
  _ = json.decode_strict<Config>(io.read(file)) catch json.Error(e) {
    if e.path.is_empty() { return none }
    return e.logged_path()
  }

  none
}

fn run(options: Options) -> Bool {
  claim before Issuer.pass(_) { last OutboxLock.hold returned _ }

  config = read_config(options.config.path())
  (inbox, out) = (options.inbox.path(), options.out.path())
  var products = Issuer.new(config, inbox, out), lock = OutboxLock.new(out)

  match options.command {
    :watch => {
      // A mistyped inbox shouldn't get every product marked unavailable.
      _ = io.Folder.open_to_read(inbox)
      lock.hold()
      watcher.watch(edit products, edit lock, inbox)
      true
    }
    :once => {
      lock.hold()
      products.pass()
    }
    :status => {
      report = status.report(config, inbox, out, Clock.now())
      io.write_stdout(report.text)
      report.is_complete
    }
  }
}

fn main() -> u8 {
  options = cli.read<Options>("enough") catch e { return cli.report(e) }
  (exit_code, received) = sockets.until_signal([:int, :term, :hup], 5s, () => {
    has_worked = run(options) catch e {
      return io.report(2, "enough: {system.unquoted_line("{e}")}")
    }

    if has_worked { 0 } else { 1 }
  })

  if received is some(signal) { Signals.exit_with_signal(signal) }
  exit_code
}
