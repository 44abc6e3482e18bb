// The first screen, which depends on how far a person has got with joining.
import ../../src/account
import ./lab_forms { RegisterLabForm }
import ./layout { Shell }

view Home() at "/" in Shell {
  live me = await Server.account.me()

  if @me.lab is some(lab) {
    <h1>{lab.name}</h1>
    if lab.status is :waiting {
      <p class="alert">"A coordinator hasn't admitted your lab yet."</p>
    }
    <a href="/labs/{lab.id}">"Details and staff"</a>
  } else {
    <h1>"Welcome, {@me.name}"</h1>
    <RegisterLabForm/>
  }
}
