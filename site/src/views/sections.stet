// The tabs, and the day that all of them show.
import widgets/tabs
import ../state { Section }
import ./banners { UncountedWarning }
import ./brief_tab { BriefTab }
import ./compare_tab { CompareTab }
import ./family_tab { FamilyTab }
import ./history_tab { HistoryTab }
import ./majority_tab { MajorityTab }
import ./overview { Overview }

pub view Sections() {
  <div class="section-bar screen-only">
    <tabs.Tabs
      id="sections"
      aria-label="Sections"
      items={Section.all}
      selected={state.section}
      on.select={state.show_section(value)}
    >
      view label(section) { {section.label} }
    </tabs.Tabs>
    <DayPicker/>
  </div>
  <UncountedWarning/>
  <tabs.Panel id="sections" class="section">
    match state.section {
      :family => {
        <Overview/>
        <FamilyTab/>
      }
      :history => <HistoryTab/>
      :compare => <CompareTab/>
      :majority => <MajorityTab/>
      :brief => <BriefTab/>
    }
  </tabs.Panel>
}

view DayPicker() {
  <div class="day-picker">
    <span class="muted">"As of"</span>
    <input
      type="date"
      aria-label="Day to show"
      value={state.day}
      on.change={state.show_day(value)}
    />
    <button disabled={state.day == state.today} on.click={state.show_day(none)}>"Today"</button>
  </div>
}
