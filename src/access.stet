// Who is calling. Help desks and managers send a bearer token that the operator has listed.
import server/auth
import server/config
import server/http

pub const desk_role = 0
pub const manager_role = 1

pub type Callers { desks: config.Tokens, managers: config.Tokens }

pub fn Callers.from_settings() -> Callers {
  claim if succeeds {
    any config.tokens_from_env(name) returned listed {
      name == "DESK_TOKENS" and identical(listed, result.desks)
    }
  }

  claim if succeeds {
    any config.tokens_from_env(name) returned listed {
      name == "MANAGER_TOKENS" and identical(listed, result.managers)
    }
  }

  desks = config.tokens_from_env("DESK_TOKENS")
  managers = config.tokens_from_env("MANAGER_TOKENS")
  if desks.overlaps(managers) {
    fail config.invalid("DESK_TOKENS", "a help desk has a manager's token")
  }

  Callers { desks, managers }
}

pub fn Callers.sign_in(self, request: http.SignInRequest) -> auth.SignIn<Text> {
  // Only a listed token signs anyone in, and only a manager's gives that role.
  claim if result is :known(caller) {
    any auth.verify_token(_, tokens) returned proof_of_owner {
      proof_of_owner is not none
        and (identical(tokens, @managers)
          or (identical(tokens, @desks) and caller.role < manager_role))
    }
  }

  if auth.verify_token(request.bearer(), @managers) is some(manager) {
    return auth.by_proof(manager, manager_role)
  }

  auth.by_proof(auth.verify_token(request.bearer(), @desks), desk_role)
}
