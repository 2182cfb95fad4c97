// One document to print and take to the lawyer.
import icons { Icon }
import locale
import ../rules/chronicle
import ../rules/family { Id }
import ../rules/holdings
import ../rules/outline
import ../rules/questions
import ../state
import ./account_view { Account }
import ./coalitions { Coalitions }
import ./holdings_table { HoldingsTable }
import ./left_out { LeftOut }
import ./overview { Summary }
import ./parts { Share }
import ./report_view { EventReport }

pub view BriefTab() {
  <article class="card brief">
    <header class="heading">
      <hgroup>
        <h2>"Notes for the lawyer"</h2>
        <p>
          "As of {locale.date(state.day, :long)}. This is arithmetic on what the family entered, and not legal advice."
        </p>
      </hgroup>
      <button class="primary screen-only" on.click={Window.print()}>
        <Icon name={icons.printer}/>"Print"
      </button>
    </header>
    <Summary/>
    <section><h3>"Questions to ask"</h3><Questions/></section>
    <section><h3>"The shares"</h3><HoldingsTable/><LeftOut/></section>
    <section>
      <Coalitions
        label="Branches that together hold a majority"
        blocs={holdings.branch_blocs(state.family, state.shares, state.day)}
        limit={12}
      />
    </section>
    <section><h3>"The family"</h3><Relatives people={outline.top_level(state.family)}/></section>
    <section><h3>"What happened"</h3><Events/></section>
    <section><h3>"How each owner came by their share"</h3><Accounts/></section>
    <section><h3>"What these figures assume"</h3><Assumptions/></section>
  </article>
}

view Questions() {
  live asked = questions.for_notes(state.ranch, state.steps, state.day)

  if @asked.is_empty() {
    <p class="muted">"Nothing that’s been entered raises a particular question."</p>
  }
  <ol class="questions">
    for i, question in @asked key i {
      <li><strong>{question.ask}</strong><p>{question.because}</p></li>
    }
  </ol>
}

view Relatives(people: [Id]) {
  <ul class="relatives">
    for id in people {
      person = state.family.people[id]
      under = outline.directly_under(state.family, id)

      <li>
        <span>
          "{person.name} "
          <small class="muted">
            if person.tie is :spouse_of(_) { "spouse " } {parts.years(person)}
          </small>
        </span>
        if not under.is_empty() { <Relatives people={under}/> }
      </li>
    }
  </ul>
}

view Events() {
  live steps = state.steps.filter(step => step.date <= state.day)

  if @steps.is_empty() {
    <p class="muted">"Nothing had changed hands by this date."</p>
  }
  for i, step in @steps key i {
    <div class="event">
      <span class="muted">{locale.date(step.date)}</span>
      <EventReport report={chronicle.report(state.family, step)}/>
    </div>
  }
}

view Accounts() {
  <div class="accounts">
    for id in holdings.owners(state.family, state.shares, state.day) {
      <div class="owner">
        <h4><span>{state.family.name(id)}</span><Share of={state.shares.of(id)}/></h4>
        <Account person={id}/>
      </div>
    }
  </div>
}

view Assumptions() {
  <ul>
    <li>
      "By branch is per stirpes: an estate is cut first among the children’s surviving lines, even if no child is living."
    </li>
    <li>"Equally within a generation is per capita at each generation."</li>
    <li>
      "When just one spouse is listed under someone, the children listed under that person are the spouse’s too, so long as each was born after the spouse, and no later than 300 days after the spouse’s death. With several spouses the page can’t tell, so each has only the children who are listed under them."
    </li>
    <li>"An heir has to be born by the day of the death, and to outlive that day."</li>
    <li>
      "Each bequest is a portion of the whole ranch, or of the estate, which is all that the person held after that day’s gifts and sales. One to someone who had died passes to their descendants, unless it’s only if they survive. One that nobody takes lapses, and joins the rest."
    </li>
    <li>
      "If a will’s bequests come to more than the person held, they all lapse. None is scaled down, or paid first."
    </li>
    <li>
      "The rest of an estate, or all of it if there are no bequests, goes to the person’s descendants unless someone else is named. Spouses, parents and siblings take nothing unless they’re named, or take through someone who is."
    </li>
    <li>
      "An earlier gift isn’t charged against an inheritance, nor a bequest against a part of the rest. Debts, taxes, trusts and community property are left out."
    </li>
    <li>
      "A majority is more than half of the whole ranch, and an unresolved share sides with nobody."
    </li>
  </ul>
}
