// Draws whichever form is open.
import ../prompts
import ./agency_form { AgencyForm }
import ./details_form { DetailsForm }
import ./permission_form { PermissionForm }
import ./step_forms { AnswerForm, ClosingForm, InquiryForm, ReferenceForm }
import ./update_form { UpdateForm }

pub view OpenForm() {
  prompt = prompts.shown else return

  match prompt {
    :new_case => <DetailsForm case={none}/>
    :agency(agency) => <AgencyForm key={agency?.id else 0} agency={agency}/>
    :reference(case, inquiry) => <ReferenceForm case={case} inquiry={inquiry}/>
    :about(case, form) => {
      match form {
        :details => <DetailsForm case={case}/>
        :permission => <PermissionForm case={case}/>
        :inquiry => <InquiryForm case={case}/>
        :answer => <AnswerForm case={case}/>
        :update => <UpdateForm case={case}/>
        :closing => <ClosingForm case={case}/>
      }
    }
  }
}
