import server/scenarios { anonymous }
import ./people { invited }
import ./main { play }

test "a newcomer has no mediations, and a visitor is asked to sign in" with scenarios {
  play(() => {
    expect invited("ann").0.send(Server.mediations.mine()).is_empty()
    expect anonymous().send(Server.mediations.mine()) fails e and e.kind is :signed_out
  })
}
