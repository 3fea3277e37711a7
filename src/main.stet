// TOKENS=NAME:TOKEN,... sunshine --listen HOST:PORT [--data DIR]
//
// Holds appliance jobs until forecast solar power can cover them. README.md has the protocol.
import cli
import net
import system
import tasks
import server/config
import server/listener
import server/saved_state
import ./catching_up
import ./household { Household }
import ./requests
import ./state { database }
import ./talk

// There's no way around the checks that talk.stet makes of who is calling.
claim never uses talk.respond except [talk.handle_connection]
claim never uses requests.run except [talk.respond]
claim never uses requests.answer except [talk.respond]
claim never uses saved_state.Database.change except [state.change]
claim never uses state.change except [talk.respond, state.keep_up_to_date]
claim never uses Household.set_limit except [requests.run]
claim never uses Household.update_forecast except [requests.run]
claim never uses Household.queue except [requests.run]
claim never uses Household.set_deadline except [requests.run]
claim never uses Household.set_charge except [requests.run]
claim never uses Household.cancel except [requests.run]
claim never uses Household.ask except [requests.run]
claim never uses Household.confirm_start except [requests.run]
claim never uses Household.complete except [requests.run]

// No request replans for the clock by itself.
claim never uses Household.advance except [catching_up.CatchUp.reuse_or_redo]

data Options is cli.Cli {
  listen: net.Address,  // where the controller and the appliances connect
  data: cli.File?,      // the folder that holds the queue (data by default)
}

fn serve(address: net.Address, tokens: config.Tokens) {
  has_listened = listener.serve(
    address.host,
    address.port,
    talk.options,
    port => Console.line("listening on {address.line_with_port(port)}"),
    connection => talk.handle_connection(edit connection, tokens),
    talk.send_goodbye,
    background: state.keep_up_to_date,
  )
  if not has_listened { tasks.quit(1) }
}

fn main() {
  system.private_file_modes()  // The queue shows when people are at home.
  options = cli.read<Options>("sunshine")
  tokens = config.tokens_from_env("TOKENS")
  folder: Path = options.data?.path() else "data"
  with saved_state.Store = database.open_in(folder) {
    database.upkeep().run(() => serve(options.listen, tokens))
  }
}
