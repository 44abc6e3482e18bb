// What a person sees until they work at a lab.
import text_search
import ../../src/account { MyLab }
import ../../src/colleagues
import ../../src/labs
import ./lab_forms { RegisterLabForm }

pub view FindYourLab(name: Str) {
  <header>
    <hgroup>
      <h1>"Welcome, {name}"</h1>
      <p>"Join your lab if it's already here, or register it if you're the first."</p>
    </hgroup>
  </header>
  <div class="columns top">
    <JoinLabCard/>
    <RegisterLabForm/>
  </div>
}

view JoinLabCard() {
  live labs = Server.labs.cards()
  var search = ""

  <div class="card stack">
    <h2>"Join your lab"</h2>
    <input type="search" aria-label="Find a lab" placeholder="Name or town" value={edit @search}/>
    all = @labs else return
    found = all.filter(lab => text_search.contains("{lab.name} {lab.town}", @search))
    if found.is_empty() { <p class="empty">"No such lab is in the network yet."</p> }
    <ul class="list scrolling">
      for lab in found.sorted_by(lab => text_search.fold(lab.name)) {
        <li>
          <div>{lab.name}<small>"{lab.town}, {lab.area}"</small></div>
          <button
            aria-label="Ask to join {lab.name}"
            on.click={await Server.colleagues.ask_to_join(lab.id)}
          >
            "Ask to join"
          </button>
        </li>
      }
    </ul>
  </div>
}

pub view WaitingToJoin(lab: MyLab) {
  <h1>"You've asked to join {lab.name}"</h1>
  <p>"Someone who works there, or a coordinator, can let you in from the lab's page."</p>
  <div>
    <button on.click={await Server.colleagues.leave(lab.id)}>"Take back my request"</button>
  </div>
}
