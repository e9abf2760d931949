// Proves that a crew's status makes no difference to what an outsider is told, even in a refusal.
// Nothing calls this code. A new export that reads a report needs a line here.
import calls { Seen }
import server/backend { Now, Tx, User }
import server/private_rows { Private }
import ./board
import ./moves
import ./plans { Plan }
import ./reports { Choice }
import ./roles { Role }
import ./state { State }
import ./status { Report }

// What one crew might have reported in place of what's saved.
pub data Secret { crew_id: Text, report: Report }

fn is_outsider(db: State, user: User, secret: Secret) -> Bool {
  user.role < Role.dispatcher.rank()
    and (user.role < Role.crew.rank() or db.roster.get(user.id) != secret.crew_id)
}

fn with_secret(take db: State, secret: Secret) -> State {
  db.reports.put(secret.crew_id, Private(secret.crew_id, secret.report))
  db
}

type Outcome<T, E> = replied(T) | refused(E)

fn outcome<T, E>(call: fn() -> T fails E) -> Outcome<T, E> {
  :replied(call() catch refusal { return :refused(refusal) })
}

pub fn queries_hide_it(
  db: State,
  user: User,
  now: Now,
  secret: Secret,
  crew_id: Text,
) -> ProofOnly<Bool> fails nothing {
  claim result

  if not is_outsider(db, user, secret) { return proof_only(true) }
  other = with_secret(copy db, secret)
  own = (outcome(() => reports.own_crew(user, db)), outcome(() => reports.own_crew(user, other)))
  boards =
    (outcome(() => board.current(user, db, now)), outcome(() => board.current(user, other, now)))
  best = (
    outcome(() => moves.suggestions(user, db, now)),
    outcome(() => moves.suggestions(user, other, now)),
  )
  all = (
    outcome(() => moves.options(user, db, now, crew_id)),
    outcome(() => moves.options(user, other, now, crew_id)),
  )
  proof_only(
    identical(own.0, own.1)
      and identical(boards.0, boards.1)
      and identical(best.0, best.1)
      and identical(all.0, all.1)
  )
}

pub type Mutation =
  | set_status(crew_id: Text, revision: Int, choice: Choice)
  | request(Seen<Plan>)
  | call_back(crew_id: Text, revision: Int)

fn send(user: User, take db: State, edit tx: Tx, mutation: Mutation) {
  // allow(lost-edit): only the answer is compared.
  match mutation {
    :set_status(id, revision, choice) =>
      reports.set_status(user, edit db, edit tx, id, revision, choice)
    :request(seen) => moves.request(user, edit db, edit tx, seen)
    :call_back(id, revision) => moves.call_back(user, edit db, edit tx, id, revision)
  }
}

pub fn mutations_hide_it(
  db: State,
  user: User,
  edit tx: Tx,
  secret: Secret,
  mutation: Mutation,
) -> ProofOnly<Bool> fails nothing {
  claim result

  if not is_outsider(db, user, secret) { return proof_only(true) }
  one = outcome(() => send(user, copy db, edit tx, mutation))
  other = outcome(() => send(user, with_secret(copy db, secret), edit tx, mutation))
  proof_only(identical(one, other))
}
