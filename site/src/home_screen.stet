// A manager starts with the rooms, and a contractor with their own work.
import ../../src/account
import ../../src/readiness
import ../../src/workload
import ./board { Board }
import ./layout { Shell }
import ./my_work { MyWork }

view HomeScreen() at "/" in Shell {
  live me = await Server.account.me()
  live rooms = await Server.readiness.all_rooms()
  live work = await Server.workload.mine()

  if @me.is_manager { <Board rooms={@rooms} is_manager={true}/> } else { <MyWork work={@work}/> }
}

view RoomsScreen() at "/rooms" in Shell {
  live me = await Server.account.me()
  live rooms = await Server.readiness.all_rooms()

  <Board rooms={@rooms} is_manager={@me.is_manager}/>
}
