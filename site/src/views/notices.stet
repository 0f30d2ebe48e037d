// The notices in the corner of the page.
import widgets/toasts
import ./forgetting

// No later notice replaces one that offers Undo, so those can pile up.
pub view Notices() {
  <toasts.ToastList class="notices" class.pile={forgetting.is_undo_on_offer}/>
}
