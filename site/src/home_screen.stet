// The first screen, which depends on how far a person has got with joining.
import router
import ../../src/account
import ./joining { FindYourLab, WaitingToJoin }
import ./layout { Shell }
import ./our_lab { OurLab }

view Home() at "/" in Shell {
  live me = await Server.account.me()

  match @me.lab {
    none if @me.is_coordinator => <Redirect to="/trial"/>
    none => <FindYourLab name={@me.name}/>
    some(lab) if not lab.is_confirmed => <WaitingToJoin lab={lab}/>
    some(lab) => <OurLab lab={lab}/>
  }
}

// For a coordinator who also works at a lab.
view JoinScreen() at "/join" in Shell {
  live me = await Server.account.me()

  <title>"Join a lab"</title>
  if @me.lab is none { <FindYourLab name={@me.name}/> } else { <Redirect to="/"/> }
}

view Redirect(to: Href) {
  task go { router.replace(to) }
}
