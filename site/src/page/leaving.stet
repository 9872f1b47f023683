// Has the browser ask before a reload or a closed tab loses something of the editor's.
import router

pub view AskBeforeLeaving(is_unsaved: Bool) {
  task ask {
    run while is_unsaved

    await router.ask_before_leaving("This hasn't been saved. Leave anyway?")
  }
}
