// Tests of the whole server, on a simulated network, disk and clock.
import server/scenarios { kill, start, stored_rows }
import ./scenes { sign_up }

test "a client's file survives a crash" with scenarios {
  scenarios.run(main, () => {
    expect sign_up("ada").post("/clients", `{"name":"Ann"}`).status() == 201
    kill()
    start([])
    expect stored_rows("clients").size == 1
  })
}
