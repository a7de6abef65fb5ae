// The leaders of each gender and each age group.
import ../desk
import ../groups { Group, groups_of }
import ../navigation
import ./parts { RunnerLink, official_text }

pub view Leaders() {
  <div class="leaders">
    for group in groups_of(desk.standings, desk.held, :by_gender) { <Podium group={group}/> }
  </div>
}

pub view AgeGroups() {
  live groups = groups_of(desk.standings, desk.held, :by_age(desk.settings.age_bands))

  if @groups.is_empty() {
    <div class="empty">
      <h2>"No age groups yet"</h2>
      <p>"They appear once a runner who has an age has finished."</p>
    </div>
    return
  }

  <section class="stack">
    <h2>"Age group results"</h2>
    <div class="age-groups">
      for group in @groups { <div class="card"><Podium group={group} can_expand/></div> }
    </div>
  </section>
}

view Podium(group: Group, can_expand: Bool = false) {
  var is_expanded = false
  live podium = group.podium()
  live contenders = group.contenders()

  <div class="podium">
    <h3>{group.name} <small>{group.members.size.with_noun("finisher")}</small></h3>
    <ol>
      for member in (if @is_expanded { group.members } else { @podium }) {
        <li>
          <span class="medal" data-place="{member.place}">"{member.place}"</span>
          <RunnerLink bib={member.bib} name={member.name}/>
          <b>{official_text(member.time)}</b>
        </li>
      }
    </ol>
    if @contenders > 0 {
      <button class="link contenders" on.click={navigation.show(:review)}>
        "{@contenders.with_noun("held finish", "held finishes")} could change this"
      </button>
    }
    if can_expand and @podium.size < group.members.size {
      <button class="link" aria-expanded={@is_expanded} on.click={@is_expanded = not @is_expanded}>
        if @is_expanded { "Show the top three" } else { "Show all {group.members.size}" }
      </button>
    }
  </div>
}
