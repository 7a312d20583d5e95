// The form that records which agencies a constituent's permission covers.
import time
import widgets/combobox { MultiSelect, Option }
import ../calendar
import ../desk
import ../prompts
import ../rules/cases { Case }
import ../rules/offers
import ../rules/permission { AgencyId, Permission }
import ./form_parts { DateField, FormDialog, PastDateField, SideBySide }

pub view PermissionForm(case: Case) {
  var covered: List<AgencyId> = case.permission?.agencies else []
  var signed: time.Date? = calendar.date(case.permission?.signed else calendar.today)
  var last_day: time.Date? = case.permission?.last_day.map(calendar.date)
  var typed = ""
  live offered = offers.for_typed(desk.books.agencies, @typed, @covered).map(it => option(it.id))

  fn save() {
    given = Permission {
      agencies: @covered,
      signed: (@signed else return).day_number(),
      last_day: @last_day.map(date => date.day_number()),
    }

    if given.has_run_out(given.signed) {
      return prompts.refuse("It can't end before it was signed.")
    }

    prompts.submit(case, [:permit(given)], "Recorded {case.details.name}'s permission.")
  }

  <FormDialog
    title="Record permission"
    subtitle="Only the agencies on {case.details.name}'s signed form can be contacted about this case."
    accept="Save permission"
    on.accept={save()}
  >
    <div class="stack" style.gap="0.35rem">
      <label for="covered">"Agencies it covers"</label>
      <MultiSelect
        id="covered"
        chosen={@covered.map(option)}
        options={@offered}
        no_options="No other agency matches. You can add one under Agencies."
        on.search={@typed = value}
        on.change={@covered = value.filter_map(it => it.value.to_int())}
      />
    </div>
    <SideBySide>
      <PastDateField label="Signed on" date={edit @signed}/>
      <DateField label="Last day, if it has one" date={edit @last_day}/>
    </SideBySide>
  </FormDialog>
}

fn option(id: AgencyId) -> Option {
  Option { value: "{id}", label: offers.label(desk.full_name(id), desk.short_name(id)) }
}
