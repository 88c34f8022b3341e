// The league table of every member.
import fields
import icons { Icon }
import extra/data_table { DataTable, Query, column }
import ../forms/import_dialog { ImportButton }
import ../forms/member_dialog { MemberDialog }
import ../layout { Layout }
import ../parts/figure { Opens }
import ../parts/labels { Gauge, MemberLink, PartyLabel, party_class }
import ../rules/standing { Standing }
import ../state
import ../words { party_name, percent, rank_text }

// What the table sorts and searches by. An unranked member's share is blank here, so that they
// come last whichever way it's sorted.
pub data Row {
  id: Int,
  name: Text,
  constituency: Text,
  party: Text,
  attendance: Int?,
  attendance_rank: Int?,
  simple: Int?,
  rebellions: Int,
  loyalty: Int?,
  loyalty_rank: Int?,
}

pub Row is fields.Fields

fn row_of(standing: Standing) -> Row {
  Row {
    id: standing.member.id,
    name: standing.member.name,
    constituency: standing.member.constituency,
    party: party_name(state.register, standing.member.parties.latest()),
    attendance: if standing.attendance_rank is none {
      none
    } else {
      standing.attendance.permille()
    },
    attendance_rank: standing.attendance_rank,
    simple: standing.simple_attendance().permille(),
    rebellions: standing.rebellions(),
    loyalty: if standing.loyalty_rank is none { none } else { standing.loyalty.permille() },
    loyalty_rank: standing.loyalty_rank,
  }
}

// This outlasts the screen, so that coming back from a member finds the table as it was left.
var query = Query { page_size: 50 }

pub view Members() at "/members" in Layout {
  var is_adding = false
  live columns = [
    column("name", "Member", also_shows: ["constituency"]),
    column("party", "Latest party", filter: true),
    column("attendance", "Attendance", searchable: false),
    column("attendance_rank", "Attendance rank", searchable: false),
    column("simple", "Simple table", searchable: false),
    column("rebellions", "Rebellions", searchable: false),
    column("loyalty", "Loyalty", searchable: false),
    column("loyalty_rank", "Loyalty rank", searchable: false),
  ]
  live rows = state.analysis.standings.map(row_of)
  live table = data_table.table(
    @rows,
    row => "{row.id}",
    @columns,
    @query,
    default_sort: "attendance_rank",
    on.query: @query = value,
  )

  <title>"Members · Voting Record"</title>
  <header>
    <hgroup>
      <h1>"Members"</h1>
      <p>
        "Attendance counts only the votes that a member could have attended, where a simple table "
        "counts them all. It takes {state.register.minimum.with_noun("vote", "votes")} to be ranked. "
        "Click any figure for the votes behind it."
      </p>
    </hgroup>
    <div class="row">
      <ImportButton/>
      <button on.click={@is_adding = true}><Icon name={icons.plus}/>"Add a member"</button>
    </div>
  </header>
  <DataTable table={@table} label="Members" empty="There are no members yet.">
    view cell(row, field) {
      if state.analysis.standing(row.id) is some(standing) {
        <Cell standing={standing} field={field}/>
      }
    }
  </DataTable>
  if @is_adding {
    <MemberDialog key="new" member={none} on.close={@is_adding = false}/>
  }
}

view Cell(standing: Standing, field: Str) {
  (id, party) = (standing.member.id, standing.member.parties.latest())

  match field {
    "name" => <div><MemberLink id={id}/><small>{standing.member.constituency}</small></div>
    "party" => <PartyLabel party={party}/>
    "attendance" => <Opens figure={:attendance(id)} class={party_class(party)}>
      <Gauge share={standing.attendance}/>
    </Opens>
    "attendance_rank" => <Opens figure={:attendance(id)}>
      {rank_text(standing.attendance_rank)}
    </Opens>
    "simple" => <Opens figure={:simple_attendance(id)} class="muted">
      {percent(standing.simple_attendance())}
    </Opens>
    "rebellions" => <Opens figure={:loyalty(id)}>"{standing.rebellions()}"</Opens>
    "loyalty" => <Opens figure={:loyalty(id)} class={party_class(party)}>
      <Gauge share={standing.loyalty}/>
    </Opens>
    else => <Opens figure={:loyalty(id)}>{rank_text(standing.loyalty_rank)}</Opens>
  }
}
