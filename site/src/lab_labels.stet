// How the screens name a lab, and what they mark it with.
import ../../share/network { Capacity }
import ../../src/rows { LabStatus }

// Follows a lab's name. `unstaffed` is from the query labs.unstaffed.
pub view UnstaffedMark(lab_id: Str, unstaffed: [Text]) {
  if unstaffed.has(lab_id) {
    " " <span class="badge danger unstaffed">"Nobody can sign in"</span>
  }
}

pub view StatusBadge(status: LabStatus) {
  match status {
    :waiting => <span class="badge warning">"Waiting to be admitted"</span>
    :admitted => <span class="badge success">"In the network"</span>
    :removed => <span class="badge">"Not in the network"</span>
  }
}

// A partner in the same area is pointed out, since one flood could close both labs.
pub view PartnerName(partner: Capacity, ours: Capacity, unstaffed: [Text] = []) {
  <div>
    <a href="/labs/{partner.lab.id}">{partner.lab.name}</a>
    <UnstaffedMark lab_id={partner.lab.id} unstaffed={unstaffed}/>
    <small>
      "{partner.lab.town}, {partner.lab.area}"
      if network.area_key(partner.lab.area) == network.area_key(ours.lab.area) {
        " " <span class="badge warning">"Same area as us"</span>
      }
    </small>
  </div>
}
