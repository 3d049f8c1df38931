import server/scenarios { anonymous }
import ./account { joined }
import ./main { play }

test "a new center has no systems, and a stranger can't ask" with scenarios {
  play(() => {
    expect joined("ann").send(Server.systems.list()).is_empty()
    expect anonymous().send(Server.systems.list()) fails e and e.kind is :signed_out
  })
}
