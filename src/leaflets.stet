// All that's remembered about a leaflet, and the changes that commands make to it.
import bytes { Bytes }
import ./corrections { Correction }
import ./deletions
import ./display { title }
import ./editions { Appearance, Edition, Language, Page }
import ./edits { Edit }
import ./layers { Layer }
import ./pairing
import ./products { Product, Proof }
import ./refusals { Refusal }
import ./requests { Demand, Request }
import ./tokens { Token }
import ./tracking { TrackedText }

part upgrade/old_leaflets

pub type Leaflet {
  pub readonly round: Size,  // The latest round, counting from 1.
  pub readonly products: Map<Text, Product>,
  pub readonly corrections: List<Correction>,
  filed: Map<Request, List<Int>>,  // The corrections that each reviewer's row stands for.
  saved_by: Release,               // It's only an earlier one until `upgrade_if_old` has run.
}
  // No two corrections have the same number, and none is ever lost or renumbered.
  claim every at, correction in @corrections { correction.number == at + 1 }
  claim every method { keeps_corrections(old @corrections, @corrections) }

  // Only a round changes a text or its history, or calls a correction applied, and only `approve`
  // and `reapprove` give an approval. These cover any command that's added later.
  claim every method except [add_round] { keeps_texts(old @products, @products) }
  claim every method except [add_round] { closes_nothing(old @corrections, @corrections) }
  claim every method except [add_round, approve, reapprove] {
    keeps_approvals(old @products, @products)
  }

  // Only `approve` changes what was last approved, so `reapprove` never approves anything else.
  claim every method {
    if (old self).is_recorded() { @is_recorded() }
  }
  claim every method except [approve] {
    if (old self).is_recorded() { keeps_last_approved(old @products, @products) }
  }

// Says whether every box's history is in order. A new leaflet's is, and it stays that way.
spec fn Leaflet.is_recorded(self) -> Bool {
  every _, product in @products { products.is_recorded(product, @round) }
}

spec fn keeps_last_approved(before: Map<Text, Product>, after: Map<Text, Product>) -> Bool {
  every name, now in after {
    if before.get(name) is some(was) {
      products.keeps_last_approved(was, now)
    } else {
      products.was_never_approved(now)
    }
  }
}

spec fn keeps_corrections(before: [Correction], after: [Correction]) -> Bool {
  before.size <= after.size and every at, was in before {
    after[at].number == was.number
      and after[at].request == was.request
      and after[at].kind == was.kind
  }
}

spec fn keeps_texts(before: Map<Text, Product>, after: Map<Text, Product>) -> Bool {
  after.size == before.size and every name, was in before {
    after.get(name) is some(now) and every language: Language {
      now.edition(language).appearance == was.edition(language).appearance
        and now.edition(language).versions == was.edition(language).versions
    }
  }
}

spec fn keeps_approvals(before: Map<Text, Product>, after: Map<Text, Product>) -> Bool {
  every name, was in before {
    after.get(name) is some(now) and every language: Language {
      now.edition(language).approval == was.edition(language).approval
    }
  }
}

// Accepting other wording is the one way to close a correction without a round.
spec fn closes_nothing(before: [Correction], after: [Correction]) -> Bool {
  every at, now in after {
    before.get(at)?.status == now.status
      or (now.status is not :applied and (now.kind is :wording or now.status is not :accepted))
  }
}

pub Leaflet is Bytes {
  is_saved = true
  version = 2
  fn upgrade(take old: LeafletV1) -> Leaflet { old.upgraded() }
}

pub fn Leaflet.new() -> Leaflet {
  claim result.is_recorded()

  Leaflet { round: 0, products: Map(), corrections: [], filed: Map(), saved_by: :current }
}

pub fn Leaflet.product(self, name: Str) -> read Product {
  @products.get(name) else fail Refusal { message: "there's no box {name}" }
}

pub fn Leaflet.correction(self, number: Int) -> read Correction {
  if not 1 <= number <= @corrections.size {
    fail Refusal { message: "there's no correction #{number}" }
  }

  @corrections[number - 1]
}

// Returns false if there's nothing new to decide, so that a repeated command adds no round. A proof
// that comes back unchanged after a request is a round, in which the request was missed.
pub fn Leaflet.add_round(edit self, proof: Proof) -> Bool {
  claim if succeeds {
    @round == old @round + if result { 1 } else { 0 }
  }

  // It's only refused for a missing language. Otherwise the leaflet holds just this proof, even if
  // no round was added.
  claim succeeds == every language in Language.all { proof.any((key, _) => key.1 == language) }
  claim if succeeds {
    every name: Text, language: Language {
      @appearance_of(name, language) == proof.get((name, language))
    }
  }

  claim if succeeds and proof != (old self).latest_proof() { result }
  claim if succeeds and result {
    every correction in @corrections {
      @products.get(correction.request.box) is some(product)
        and corrections.is_borne_out(correction, product)
    }
  }

  // Each approval is kept if the box's text is the same, on whatever page, and otherwise removed.
  claim if succeeds and result {
    every name, was in old @products {
      @products.get(name) is some(product)
        and products.follows_approval_rule(name, was, product, proof)
    }
  }

  claim if fails or not result { identical(self, old self) }

  // No version is forgotten, and a box doesn't arrive approved.
  claim every name, was in old @products {
    @products.get(name) is some(now) and products.keeps_history(was, now)
  }

  claim every name, now in @products { (old @products).has(name) or products.has_no_approval(now) }

  for language in Language.all {
    if not proof.any((key, _) => key.1 == language) {
      fail Refusal {
        message: "the proof has no {language.label} boxes, and a round needs all three languages",
      }
    }
  }

  is_awaited = @corrections.any(correction => correction.status is :pending)
  if not is_awaited and proof == @latest_proof() { return false }
  @round += 1
  for (name, _), _ in proof {
    invariant every known, was in old @products {
      @products.has(known) and identical(@products[known], was)
    }

    invariant every known, now in @products {
      (old @products).has(known) or products.has_no_approval(now)
    }

    invariant every known, now in @products {
      (old @products).has(known)
        or (products.was_never_approved(now) and products.is_recorded(now, @round - 1))
    }

    if not @products.has(name) { @products[name] = Product {} }
  }

  var relapsed = Set<Int>()
  spec before = @products
  for name, edit product in @products { relapsed.extend(product.take_proof(name, @round, proof)) }

  prove if (old self).is_recorded() {
    every _, was in before { products.is_recorded(was, @round - 1) }
  }

  prove if (old self).is_recorded() { @is_recorded() }
  prove every (name, _), _ in proof { @products.has(name) }

  for edit correction in @corrections {
    if relapsed.has(correction.number) { correction.revive(@round) }
    correction.judge(@products[correction.request.box], @round)
  }

  true
}

spec fn Leaflet.appearance_of(self, name: Text, language: Language) -> Appearance? {
  if @products.get(name) is some(product) { product.edition(language).appearance } else { none }
}

fn Leaflet.latest_proof(self) -> Proof {
  claim every name: Text, language: Language {
    result.get((name, language)) == @appearance_of(name, language)
  }

  var proof = Proof()
  for name, product in @products {
    invariant every known: Text, each: Language {
      proof.get((known, each)) == if _rest.has(known) { none } else { @appearance_of(known, each) }
    }

    spec before = proof
    for at, language in Language.all {
      invariant every known: Text, each: Language {
        proof.get((known, each))
          == if known == name and Language.all[..at].has(each) {
            product.edition(each).appearance
          } else {
            before.get((known, each))
          }
      }

      if product.edition(language).appearance is some(shown) { proof[(name, language)] = shown }
    }
  }

  proof
}

// A correction that a request became or repeats. A request has up to three.
pub data Filing { number: Int, is_new: Bool }

pub fn Leaflet.file_request(edit self, request: Request, anew: Bool = false) -> List<Filing> {
  if @earlier_filings(request, anew) is some(filings) { return filings }
  @file_demands(request, request.demands(@quoted_text(request)))
}

// Reviewers send their growing list again, so a row that's been filed is normally a repeat. But it
// may by now match another place, and then either guess is harmful: to drop a new request, or to
// change words that nobody meant. So the user has to say that it's asked `anew`.
fn Leaflet.earlier_filings(self, request: Request, anew: Bool) -> List<Filing>? {
  edition = @product(request.box).edition(request.language)
  numbers = try @filed.get(request)
  is_open = numbers.any(number => @corrections[number - 1].is_open())
  is_revived = anew and numbers.any(number => @corrections[number - 1].status is :withdrawn)
  if (is_open and not is_revived) or not request.finds_error_in(edition.wording().text()) {
    return numbers.map(number => Filing { number, is_new: false })
  }

  if not anew {
    fail Refusal {
      message: "this row was correction #{numbers[0]}. Remove it, or add --anew to ask again",
    }
  }

  none
}

fn Leaflet.quoted_text(self, request: Request) -> List<Token> {
  edition = @product(request.box).edition(request.language)
  if edition.appearance is none {
    fail Refusal { message: "box {request.box} isn't in the {request.language.label} edition" }
  }

  edition.wording().text()
}

fn Leaflet.file_demands(edit self, request: Request, demands: [Demand]) -> List<Filing> {
  var filings = List<Filing>()
  for demand in demands {
    filings.push(@file_demand(request, @with_shared_spaces(request, demand)))
  }

  @filed[request] = filings.map(filing => filing.number)
  filings
}

// Makes room for a deletion of words among those that are open beside it.
fn Leaflet.with_shared_spaces(edit self, request: Request, demand: Demand) -> Demand {
  [(:wording, change)] = demand.changes else return demand
  edit edition = @products[request.box].edition(request.language)
  sharing = deletions.share_spaces(change, edition.wording()) else return demand
  edition.shift_wording_marks(sharing.moved)
  Demand { ..demand, changes: [(:wording, sharing.change)] }
}

fn Leaflet.file_demand(edit self, request: Request, demand: Demand) -> Filing {
  product = @products[request.box]
  quoted = product.edition(request.language)
  if @repeated_by(demand, quoted) is some(number) { return Filing { number, is_new: false } }

  if @placed_by(demand, request.language, quoted) is some(number) {
    edit edition = @products[request.box].edition(request.language)
    for (layer, change) in demand.changes {
      if edition.tracked(layer).repeats(change, number) { continue }
      edition.move_marks(layer, number, pairing.own_edits(layer, change, edition))
    }

    return Filing { number, is_new: false }
  }

  has_equal_amounts = demand.meets_equal_amounts(product, request.language)
  correction = Correction(@corrections.size + 1, request, demand.kind, @round, has_equal_amounts)
  var changes = List<(Language, Layer, List<Edit>)>(), superseded = Set<Int>()
  for language in correction.languages() {
    for (layer, change) in demand.changes {
      tracked = product.edition(language).tracked(layer)
      edits = edits_in(product, language, request.language, layer, change)
      for here in edits { superseded.extend(@closed_under(here, tracked)) }
      changes.push((language, layer, edits))
    }
  }

  // An earlier correction gives way in every edition, so its order no longer keeps it apart.
  for edit (language, layer, edits) in changes {
    tracked = product.edition(language).tracked(layer)
    edits = edits.map(here => tracked.widen(here.unordered(superseded)))
  }

  for number in superseded {
    for (language, layer, edits) in changes {
      @products[request.box].edition(language).hand_over(layer, number, correction.number, edits)
    }

    @corrections[number - 1].supersede(edit @products[request.box], @round)
  }

  for (language, layer, edits) in changes {
    for here in edits {
      @products[request.box].edition(language).add_mark(layer, correction.number, here)
    }
  }

  @supersede_old_wording(request.box, correction.number)
  @corrections.push(correction)
  Filing { number: correction.number, is_new: true }
}

// Returns what a change to the `quoted` edition asks of the one in `language`.
fn edits_in(
  product: Product,
  language: Language,
  quoted: Language,
  layer: Layer,
  change: Edit,
) -> List<Edit> {
  if layer is :wording { return [change] }
  ours = product.edition(quoted)
  if language == quoted { return pairing.own_edits(layer, change, ours) }
  pairing.carry_over(layer, change, ours, product.edition(language))
}

// The open corrections that have a place in one of the layers that a demand is about.
fn Leaflet.open_beside(self, demand: Demand, edition: Edition) -> List<Int> {
  demand.changes
    .flat_map(((layer, _)) => edition.tracked(layer).spans().map(span => span.mark.number))
    .filter(number => @corrections[number - 1].is_open())
}

fn Leaflet.repeated_by(self, demand: Demand, edition: Edition) -> Int? {
  @open_beside(demand, edition).first_where(number => {
    demand.changes.all(((layer, change)) => edition.tracked(layer).repeats(change, number))
  })
}

// Where another edition adds an amount, or moves its amounts, only its own row can say where they
// go. Returns the open correction that a demand places in that way.
fn Leaflet.placed_by(self, demand: Demand, language: Language, edition: Edition) -> Int? {
  @open_beside(demand, edition).first_where(number => {
    @corrections[number - 1].request.language != language
      and demand.changes.all(((layer, change)) => {
        tracked = edition.tracked(layer)
        is_placing = change.wanted.size > change.end - change.start or change.may_reorder
        tracked.repeats(change, number)
          or (is_placing
            and tracked.spans().any(span => span.mark.number == number)
            and tracked.repeats_in_any_order(
              change,
              pairing.own_edits(layer, change, edition),
              number,
            ))
      })
  })
}

// Returns the corrections whose place an edit takes. An open one is never pushed aside.
fn Leaflet.closed_under(self, change: Edit, tracked: TrackedText) -> List<Int> {
  numbers = tracked.spans().filter(span => span.overlaps(change)).map(span => span.mark.number)
  if numbers.first_where(number => @corrections[number - 1].is_open()) is some(number) {
    fail Refusal { message: "it conflicts with {title(@corrections[number - 1])}, which is open" }
  }

  numbers
}

pub fn Leaflet.withdraw(edit self, number: Int) {
  box = copy @correction(number).request.box
  @corrections[number - 1].withdraw(edit @products[box], @round)
  for relapsed in @products[box].activate_relapses() { @corrections[relapsed - 1].revive(@round) }
}

pub fn Leaflet.accept(edit self, number: Int) {
  box = copy @correction(number).request.box
  @corrections[number - 1].accept(edit @products[box], @round)
}

// Says whether a box only came and went, with never an approval or a correction.
pub spec fn Leaflet.is_dropped(self, name: Text) -> Bool {
  @products.get(name) is some(product)
    and products.was_never_approved(product)
    and (every language: Language {
      product.edition(language).appearance is none
        and every version in product.edition(language).versions { version.round > 1 }
    })
    and every correction in @corrections { correction.request.box != name }
}

// The boxes that are on no page and need no approval, such as those that only a wrong proof had.
pub fn Leaflet.dropped(self) -> Set<Text> {
  claim every name: Text { result.has(name) == @is_dropped(name) }

  corrected = Set.of(@corrections.map(correction => correction.request.box))
  var dropped = Set<Text>()
  for name, product in @products {
    if product.has_come_and_gone() and not corrected.has(name) { _ = dropped.add(name) }
  }

  dropped
}

// Which editions to approve. Each part that's given narrows the choice.
pub data Selection { names: List<Text> = [], page: Page? = none, language: Language? = none }

// The differences between a box's editions that are meant to be there.
pub data Allowed { editions_differ: Bool = false, figures_differ: Bool = false }

spec fn is_selected(
  selection: Selection,
  name: Text,
  product: Product,
  language: Language,
) -> Bool {
  page = product.edition(language).page
  page is not none
    and (selection.names.size == 0 or selection.names.has(name))
    and (selection.page is none or selection.page == page)
    and (selection.language is none or selection.language == language)
}

spec fn Leaflet.selects(self, selection: Selection, name: Text, language: Language) -> Bool {
  @products.get(name) is some(product)
    and not @is_dropped(name)
    and is_selected(selection, name, product, language)
}

// Says whether the selection has an edition, and one for each box that it names.
spec fn Leaflet.has_selection(self, selection: Selection) -> Bool {
  (any name, _ in @products {
    any language in Language.all { @selects(selection, name, language) }
  })
    and every name in selection.names {
      any language in Language.all { @selects(selection, name, language) }
    }
}

spec fn Leaflet.may_approve(self, name: Text, language: Language, allowed: Allowed) -> Bool {
  (every correction in @corrections { not corrections.holds_up(correction, name, language) })
    and (allowed.editions_differ or @products.get(name)?.editions_differ() == false)
    and (allowed.figures_differ or @products.get(name)?.figures_differ() == false)
}

// Approves all of the selected editions or none, and returns how many there are.
pub fn Leaflet.approve(edit self, selection: Selection, allowed: Allowed = Allowed {}) -> Int {
  // It's refused exactly when the selection is wrong, or one of its editions isn't ready.
  claim succeeds
    == ((old self).has_selection(selection) and every name: Text, language: Language {
      if (old self).selects(selection, name, language) {
        (old self).may_approve(name, language, allowed)
      }
    })

  claim if fails { identical(self, old self) }
  claim identical(self, Leaflet { ..old self, products: @products })
  claim @products.keys() == (old @products).keys()

  // The selected editions are approved, and no other is touched.
  claim if succeeds {
    every name, was in old @products {
      @products.get(name) is some(now) and every language: Language {
        if (old self).selects(selection, name, language) {
          now.edition(language).approval is :given
        } else {
          identical(now.edition(language), was.edition(language))
        }
      }
    }
  }

  chosen = @choose(selection)
  @check_ready(chosen, allowed)
  give_approvals(edit @products, chosen)
  chosen.size
}

spec fn Leaflet.may_reapprove(self, name: Text, language: Language) -> Bool {
  @products.get(name) is some(product)
    and editions.is_back(product.edition(language))
    and @may_approve(name, language, Allowed {})
}

// Gives back each lost approval whose text is back, and returns how many there are. It leaves any
// edition that `approve` would refuse without options, since a difference is approved on purpose.
pub fn Leaflet.reapprove(edit self) -> Int {
  claim identical(self, Leaflet { ..old self, products: @products })
  claim @products.keys() == (old @products).keys()

  // Just those editions are approved, and no other is touched.
  claim every name, was in old @products {
    @products.get(name) is some(now) and every language: Language {
      if (old self).may_reapprove(name, language) {
        now.edition(language).approval is :given
      } else {
        identical(now.edition(language), was.edition(language))
      }
    }
  }

  chosen = @choose_again()
  give_approvals(edit @products, chosen)
  chosen.size
}

fn Leaflet.choose_again(self) -> List<(Text, Language)> {
  claim every name: Text, language: Language {
    result.has((name, language)) == @may_reapprove(name, language)
  }

  held_up = @held_up()
  var chosen = List<(Text, Language)>()
  for name, product in @products {
    invariant every known: Text, language: Language {
      chosen.has((known, language)) == (not _rest.has(known) and @may_reapprove(known, language))
    }

    if product.editions_differ() or product.figures_differ() { continue }
    languages = Language.all.filter(language => {
      product.edition(language).is_back_as_approved() and not held_up.has((name, language))
    })

    chosen += languages.map(language => (copy name, language))
  }

  chosen
}

// The editions for which a correction is open.
fn Leaflet.held_up(self) -> Set<(Text, Language)> {
  claim every name: Text, language: Language {
    result.has((name, language))
      == any correction in @corrections { corrections.holds_up(correction, name, language) }
  }

  var held_up = Set<(Text, Language)>()
  for correction in @corrections {
    if not correction.is_open() { continue }
    for language in correction.languages() { _ = held_up.add((correction.request.box, language)) }
  }

  held_up
}

fn give_approvals(edit boxes: Map<Text, Product>, chosen: [(Text, Language)]) {
  claim boxes.keys() == (old boxes).keys()
  claim keeps_texts(old boxes, boxes)
  claim every name, was in old boxes {
    boxes.get(name) is some(now) and every language: Language {
      if chosen.has((name, language)) {
        now.edition(language).approval is :given
      } else {
        identical(now.edition(language), was.edition(language))
      }
    }
  }

  spec before = boxes
  for at, (name, language) in chosen {
    invariant boxes.keys() == before.keys()
    invariant every known, was in before {
      boxes.get(known) is some(now) and every each: Language {
        if chosen[..at].has((known, each)) {
          now.edition(each).approval is :given
        } else {
          identical(now.edition(each), was.edition(each))
        }
      }
    }

    boxes[name].edition(language).approve()
  }
}

fn Leaflet.choose(self, selection: Selection) -> List<(Text, Language)> {
  claim succeeds == @has_selection(selection)
  claim if succeeds {
    every name: Text, language: Language {
      result.has((name, language)) == @selects(selection, name, language)
    }
  }

  dropped = @dropped()
  var chosen = List<(Text, Language)>()
  names = if selection.names.is_empty() { @products.keys() } else { Set.of(selection.names).keys() }
  for at, name in names {
    invariant every known: Text, language: Language {
      chosen.has((known, language))
        == (names[..at].has(known) and @selects(selection, known, language))
    }

    invariant selection.names.size == 0 or every known in names[..at] {
      any language in Language.all { @selects(selection, known, language) }
    }

    product = @product(name)
    languages = Language.all.filter(language => {
      not dropped.has(name) and selection.has(language, product.edition(language))
    })

    if languages.is_empty() and not selection.names.is_empty() {
      fail Refusal { message: "box {name} isn't on that page or in that language" }
    }

    chosen += languages.map(language => (copy name, language))
  }

  if chosen.is_empty() { fail Refusal { message: "there are no boxes on that page" } }
  prove chosen.has(chosen[0]) and @selects(selection, chosen[0].0, chosen[0].1)
  chosen
}

fn Leaflet.check_ready(self, chosen: [(Text, Language)], allowed: Allowed) {
  claim succeeds == every (name, language) in chosen { @may_approve(name, language, allowed) }

  is_chosen = Set.of(chosen)
  for correction in @corrections {
    box = correction.request.box
    if correction.is_open()
        and correction.languages().any(language => is_chosen.has((box, language))) {
      fail Refusal {
        message: "box {box} can't be approved while correction #{correction.number} is open",
      }
    }
  }

  var problems = List<Text>()
  if not allowed.editions_differ
      and chosen.first_where(((name, _)) => @products[name].editions_differ()) is some((box, _)) {
    problems.push("the editions of box {box} differ. If they're meant to, add --editions-differ")
  }

  if not allowed.figures_differ
      and chosen.first_where(((name, _)) => @products[name].figures_differ()) is some((box, _)) {
    problems.push("the figures of box {box} differ. If they're meant to, add --figures-differ")
  }

  if not problems.is_empty() { fail Refusal { message: problems.join("\n") } }
}

fn Selection.has(self, language: Language, edition: Edition) -> Bool {
  edition.page is some(page) and (@page else page) == page and (@language else language) == language
}
