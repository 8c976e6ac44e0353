// Mediations, each of which has two residents and the mediator who goes between them.
import server/backend { User }
import ./access { Seat }
import ./account { name_of }
import ./state { State }

pub data Summary { key id: Text, topic: Text, mediator: Text }

fn summary(db: State, seat: Seat) -> Summary {
  Summary {
    id: seat.id,
    topic: seat.mediation.topic,
    mediator: name_of(db, seat.mediation.mediator_id),
  }
}

export query mine(user: User, db: State) -> List<Summary> {
  access.seats(db, user).map(seat => summary(db, seat))
}
