// Giving out links, and opening them. The ford is in the fragment, which no server is sent.
import browser
import router
import ../play/words { describe_refusal }
import ../rules/ford { Ford }
import ../rules/link
import ./making
import ./moves
import ./news
import ./saves
import ./works

const prefix = "ford="

pub data Offer { ford: Ford, address: Text, is_copied: Bool = false }

pub var offer: Offer? = none

// The link goes if another tab changes the ford, or another ford comes into view.
task withdraw_offer {
  restart on works.ford

  close()
}

pub action share() {
  restart if running

  ford = works.ford
  packed = link.pack(saves.parcel_of(ford) else return) catch refusal {
    return news.tell("This ford can't be shared. {describe_refusal(refusal)}", tone: :bad)
  }

  address = "{window.origin}{page_address()}#{prefix}{packed}"
  @offer = Offer { ford, address }
  is_copied = await Clipboard.write(address)
  if edit @offer is some(it) { it.is_copied = is_copied }
}

pub fn close() { @offer = none }

// A link waits for the workshop to close, so that it can't cost the maker a draft.
pub live is_link_waiting = router.fragment().starts_with(prefix)

task open_links {
  run while not making.is_open
  restart on router.fragment()

  fragment = router.fragment()
  open(fragment.strip_prefix(prefix) else return)

  // Otherwise a reload would open the link again, even after its ford was deleted.
  router.replace(Href.on_this_site(page_address()) else "#")
}

fn open(packed: Str) {
  parcel = link.unpack(packed) catch refusal {
    return news.tell("That link was refused. {describe_refusal(refusal)}", tone: :bad)
  }

  moves.interrupt()
  moves.check_your_fords()
  (ford, is_new) = saves.receive(parcel)
  if ford.id() != works.ford.id() { moves.go_to(ford) }
  news.tell("{parcel.design.name} is {if is_new { "now" } else { "already" }} one of your fords.")
}

fn page_address() -> Text { router.url.cut('#').0 }
