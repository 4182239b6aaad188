// Terms and their definitions.
part of outline

type Terms {
  latest: Size? = none,      // the term that the next definition belongs to
  is_defined: Bool = false,  // whether that has had a definition
}

fn Terms.define(edit self) { @is_defined = true }

fn Terms.end(edit self) { @latest = none }

// What introduces a definition here. A heading or a paragraph may have parted it from its term.
fn Scope.definition_introductions(self) -> List<Size> {
  term = @terms.latest else return @introduction()
  if @lead.block is some(block) and block > term { [term, block] } else { [term] }
}

// Several terms in a row share their definitions, so each needs the one before it.
fn Scope.term_introductions(self) -> List<Size> {
  if @terms.is_defined { @introduction() } else { @definition_introductions() }
}

// A typed list straight under a term needs it as a definition would.
fn Scope.with_term(self, take introductions: List<Size>) -> List<Size> {
  if @terms.latest is some(term) { introductions.push_unique(term) }
  introductions
}

// A list that's put after a term is its sublist.
fn Scope.close_term(edit self, term: Size) {
  @terms = Terms { latest: term }
  @items.latest = term
}
