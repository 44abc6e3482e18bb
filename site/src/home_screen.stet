// The first screen, which depends on how far a person has got with joining.
import ../../src/account
import ./joining { FindYourLab, WaitingToJoin }
import ./layout { Shell }
import ./our_lab { OurLab }

view Home() at "/" in Shell {
  live me = await Server.account.me()

  match @me.lab {
    none => <FindYourLab name={@me.name}/>
    some(lab) if not lab.is_confirmed => <WaitingToJoin lab={lab}/>
    some(lab) => <OurLab lab={lab}/>
  }
}
