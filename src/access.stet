// Who may make which request.
import ./protocol { Request }
import ./units { Name }

const controller = "controller"

// `caller` is the name that the client's token has. The controller may do anything, and any other
// name is an appliance, which may act only on its own job.
pub fn allows(caller: Str, request: Request) -> Bool {
  claim if caller == "controller" { result }
  claim if caller != "controller" {
    result == match request {
      :query(:plan(name)) => name == caller
      :command(:queue(name, _, _) | :set_deadline(name, _) | :cancel(name)) => name == caller
      :command(:ask(name) | :confirm_start(name, _) | :complete(name)) => name == caller
      :command(:set_charge(name, _)) => name == caller
      else => false
    }
  }

  caller == controller or (job_named_in(request) is some(name) and name == caller)
}

fn job_named_in(request: Request) -> Name? {
  match request {
    :query(:limit | :jobs | :report) | :command(:set_limit(_) | :forecast(_, _)) => none
    :query(:plan(name)) => name
    :command(:queue(name, _, _) | :set_deadline(name, _) | :cancel(name)) => name
    :command(:ask(name) | :confirm_start(name, _) | :complete(name)) => name
    :command(:set_charge(name, _)) => name
  }
}
