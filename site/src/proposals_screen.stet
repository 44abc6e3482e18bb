// The proposals that coordinators have sent, and what has become of each.
import calls
import fields
import icons { Icon }
import extra/data_table { DataTable }
import widgets/dialog
import widgets/relative_time { RelativeTime }
import ../../src/labs
import ../../src/proposals { ListedProposal, Proposed, Status }
import ./lab_labels { UnstaffedMark }
import ./layout { Shell }

data ProposalRow {
  asker: Text,
  backup: Text,
  test: Text,
  total: Int,
  status: Text,
  at: Moment,
  listed: ListedProposal,
}

ProposalRow is fields.Fields

fn ProposalRow.new(listed: ListedProposal) -> ProposalRow {
  ListedProposal { asker, backup, proposed, at, .. } = listed
  (test, total) = (proposed.pairing.test, proposed.total)
  ProposalRow { asker, backup, test, total, status: label(listed.status), at, listed }
}

fn ProposalRow.id(self) -> Text {
  "{@listed.proposed.pairing.asker_id} {@listed.proposed.pairing.backup_id} {@test}"
}

table label(status: Status) -> Str {
  :waiting   => "Waiting"
  :taken_up  => "Taken up"
  :dismissed => "Dismissed"
  :met       => "Met"
}

table tone(status: Status) -> Literal {
  :waiting   => "warning"
  :taken_up  => "primary"
  :dismissed => "muted"
  :met       => "success"
}

view Proposals() at "/proposals" in Shell {
  live proposals = await Server.proposals.list()
  live unstaffed = await Server.labs.unstaffed()
  live rows = @proposals.map(listed => ProposalRow(listed))
  live columns = [
    data_table.column("asker", "Lab", cell_class: "wrap"),
    data_table.column("backup", "Should ask", cell_class: "wrap"),
    data_table.column("test", "Test", filter: true),
    data_table.column("total", "Total"),
    data_table.column("status", "Status", filter: true),
    data_table.column("at", "Sent", cell_class: "wrap", searchable: false),
    data_table.actions_column("Delete"),
  ]
  live table = data_table.table(@rows, row => row.id(), @columns, default_sort: "-at")

  <title>"Proposals"</title>
  <header>
    <hgroup>
      <h1>"Proposals"</h1>
      <p>
        "Every coordinator sees this list. A proposal is met while the promise is at least its total."
      </p>
    </hgroup>
  </header>
  <DataTable table={@table} label="Proposals" empty="To make proposals, send a trial's plan.">
    view cell(row, field) {
      pairing = row.listed.proposed.pairing
      match field {
        "asker" => <LabLink id={pairing.asker_id} name={row.asker} unstaffed={@unstaffed}/>
        "backup" => <LabLink id={pairing.backup_id} name={row.backup} unstaffed={@unstaffed}/>
        "status" => <span class="badge {tone(row.listed.status)}">{row.status}</span>
        "at" => <div class="where">
          <span>"{row.listed.sender} · " <RelativeTime at={row.at} is_past={true}/></span>
          if not row.listed.note.is_blank() { <small class="muted">{row.listed.note}</small> }
        </div>
        "actions" => <DeleteButton
          proposed={row.listed.proposed}
          subject="the proposal that {row.asker} ask {row.backup} for {row.test}"
        />
        else => "{@table.cell_text(row, field)}"
      }
    }
  </DataTable>
}

view LabLink(id: Str, name: Str, unstaffed: [Text]) {
  <span><a href="/labs/{id}">{name}</a><UnstaffedMark lab_id={id} unstaffed={unstaffed}/></span>
}

view DeleteButton(proposed: Proposed, subject: Str) {
  live decision = calls.deciding_on(proposed)

  <button
    class="ghost icon"
    aria-label="Delete {subject}"
    on.click={
      if await dialog.confirm("Delete {subject}?", accept: "Delete", is_destructive: true) {
        await Server.proposals.delete(@decision.seen)
      }
    }
  >
    <Icon name={icons.trash_2}/>
  </button>
}
