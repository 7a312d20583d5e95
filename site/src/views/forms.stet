// Draws whichever form is open.
import ../desk
import ../prompts
import ./agency_form { AgencyForm }
import ./details_form { DetailsForm }
import ./permission_form { PermissionForm }
import ./step_forms { AnswerForm, ClosingForm, InquiryForm, ReferenceForm }
import ./update_form { UpdateForm }

pub view OpenForm() {
  prompt = prompts.shown else return

  match prompt {
    :new_case => <DetailsForm case={none}/>
    :agency(agency) => <AgencyForm key={agency?.id else 0} agency={agency}/>
    :reference(id, inquiry) => {
      case = desk.books.case(id) else return
      <ReferenceForm case={case} inquiry={inquiry}/>
    }
    :about(id, form) => {
      case = desk.books.case(id) else return
      match form {
        :details => <DetailsForm case={case}/>
        :permission => <PermissionForm case={case}/>
        :inquiry => <InquiryForm case={case}/>
        :answer => <AnswerForm case={case}/>
        :update => <UpdateForm case={case}/>
        :closing => <ClosingForm case={case}/>
      }
    }
  }
}
