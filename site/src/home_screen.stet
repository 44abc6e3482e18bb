// The first screen, which depends on how far a person has got with joining.
import ../../src/account { MyLab }
import ./joining { FindYourLab, WaitingToJoin }
import ./layout { Shell }

view Home() at "/" in Shell {
  live me = await Server.account.me()

  match @me.lab {
    none => <FindYourLab name={@me.name}/>
    some(lab) if not lab.is_confirmed => <WaitingToJoin lab={lab}/>
    some(lab) => <OurLab lab={lab}/>
  }
}

view OurLab(lab: MyLab) {
  <h1>{lab.name}</h1>
  if lab.status is :waiting {
    <p class="alert">"A coordinator hasn't admitted your lab yet."</p>
  }
  <a href="/labs/{lab.id}">"Details and staff"</a>
}
