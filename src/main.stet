// screener --listen HOST:PORT [--data DIR]
//
// A relay that spends a sales representative's few daily interruptions on the callers who are worth
// most. README.md has the protocol and the settings.

import cli
import net
import system
import tasks
import zone { Zone }
import server/config
import server/listener
import server/saved_state
import ./budget
import ./call_log
import ./commands
import ./desk
import ./dispatch
import ./gateway
import ./inbox
import ./plans
import ./refunds
import ./session { Board }
import ./state { database }
import ./switchboard
import ./talk
import ./turns { Turns }

// Her phone rings, and an interruption is refunded, only by the routes that gateway.stet,
// dispatch.stet and refunds.stet have claims about.
claim never uses switchboard.Switchboard.ring except [dispatch.ring]
claim never uses dispatch.ring except [gateway.carry_call]
claim never uses budget.Budget.refund except [refunds.refund]
claim never uses refunds.refund except [dispatch.ring_if_worthy, refunds.retry_owed]
claim never uses turns.set_owed except [refunds.refund]

// Only her own commands set an allowance, delete a message, change her plans or forget a caller.
claim never uses budget.Budget.set_allowance except [commands.set_allowance]
claim never uses inbox.Inbox.delete except [commands.delete_message]
claim never uses commands.set_allowance except [commands.make_change]
claim never uses commands.delete_message except [commands.make_change]
claim never uses plans.Plans.put except [commands.make_change]
claim never uses plans.Plans.drop except [commands.make_change]
claim never uses call_log.CallLog.forget except [commands.forget]
claim never uses commands.forget except [commands.make_change]
claim never uses commands.make_change except [desk.serve]

// Only a connection of hers can become her phone.
claim never uses switchboard.Switchboard.make_ready except [desk.serve]

data Options is cli.Cli {
  listen: net.Address,  // where the representative and the phone gateway connect
  data: cli.File?,      // the folder for what's saved (data by default)
}

fn run_listener(address: net.Address, tokens: config.Tokens, home: Zone) {
  has_listened = listener.serve(
    address.host,
    address.port,
    talk.options,
    port => Console.line("listening on {address.line_with_port(port)}"),
    connection => talk.handle_connection(edit connection, tokens, home),
    talk.send_goodbye,
    background: refunds.retry_owed,
  )
  if not has_listened { tasks.quit(1) }
}

// The exit code is 2 for a bad setting, 3 if the data is in use, 4 if it's damaged, and 1 for any
// other failure.
fn main() {
  system.private_file_modes()  // so that this machine's other users can't read what it saves
  options = cli.read<Options>("screener")
  tokens = config.tokens_from_env("TOKENS")
  if tokens.names().any(name => talk.Role.from_name(name) is none) {
    fail config.exit_error(2, "each name in TOKENS has to be rep or gateway")
  }

  home = zone.local(system.time_zone()) catch e { fail config.exit_error(2, "{e}") }
  data: Path = options.data?.path() else "data"
  with saved_state.Store = database.open_in(data), Board = switchboard.new(), Turns = turns.new() {
    database.upkeep().run(() => run_listener(options.listen, tokens, home))
  }
}
