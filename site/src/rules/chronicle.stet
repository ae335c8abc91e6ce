// Reads back from a script's generations why its marks were added.
import ./copying { marks_have_rivals }
import ./family { ScriptId }
import ./letters { Alphabet, Letter, Sign, has_rival }
import ./likeness { Percent, likeness }
import ./scripts { Scripts }

// Picks out one mark of one letter in one generation, by their positions.
pub data Site { generation: Size, letter: Size, mark: Size }

// `letter` was given `sign` because it had come to look like `rival`.
pub data Marking { site: Site, letter: Letter, sign: Sign, rival: Letter }

pub fn Marking.likeness(self) -> Percent { likeness(@letter.shape, @rival.shape) }

// Whether there's a mark here that the generation before didn't have.
spec fn is_new(history: [Alphabet], site: Site) -> Bool {
  1 <= site.generation < history.size
    and history[site.generation - 1].get(site.letter) is some(model)
    and history[site.generation].get(site.letter) is some(letter)
    and model.marks.size <= site.mark < letter.marks.size
}

spec fn Site.is_before(self, other: Site) -> Bool {
  (@generation, @letter, @mark) < (other.generation, other.letter, other.mark)
}

// Whether that letter did gain that sign then, and the rival was an earlier letter of the same
// generation which was at least 80% like it, with no mark yet to tell them apart.
spec fn Marking.is_true_of(self, history: [Alphabet]) -> Bool {
  is_new(history, @site)
    and @letter == history[@site.generation][@site.letter]
    and @sign == @letter.marks[@site.mark]
    and history[@site.generation][..@site.letter].has(@rival)
    and @rival.marks == @letter.marks[..@site.mark]
    and @likeness() >= 80
}

// Lists each mark that a script's own scribes added, once, and oldest first.
pub fn markings_in(scripts: Scripts, id: ScriptId) -> List<Marking> {
  claim every marking in result { marking.is_true_of(scripts.history(id)) }
  claim every site: Site {
    if is_new(scripts.history(id), site) {
      any marking in result { marking.site == site }
    }
  }

  claim every later in 0..result.size {
    every earlier in 0..later { result[earlier].site.is_before(result[later].site) }
  }

  claim never panics

  history = scripts.history(id)
  sites = new_sites(history)
  prove every site in sites { has_cause(history, site) } by {
    new_mark_has_cause(scripts, id, site)
  }

  sites.map(site => marking_at(history, site))
}

fn new_sites(history: [Alphabet]) -> List<Site> {
  claim every site: Site { result.has(site) == is_new(history, site) }
  claim every later in 0..result.size {
    every earlier in 0..later { result[earlier].is_before(result[later]) }
  }

  var sites = List<Site>()
  for generation in 1..history.size {
    invariant lists_all_before(sites, history, Site { generation, letter: 0, mark: 0 })

    (model, alphabet) = (history[generation - 1][..], history[generation][..])
    for letter in 0..alphabet.size {
      invariant lists_all_before(sites, history, Site { generation, letter, mark: 0 })

      for mark in model[letter].marks.size..alphabet[letter].marks.size {
        invariant lists_all_before(sites, history, Site { generation, letter, mark })

        sites.push(Site { generation, letter, mark })
      }
    }
  }

  sites
}

spec fn lists_all_before(sites: [Site], history: [Alphabet], next: Site) -> Bool {
  (every site: Site {
    sites.has(site) == (is_new(history, site) and site.is_before(next))
  })
    and every later in 0..sites.size {
      every earlier in 0..later { sites[earlier].is_before(sites[later]) }
    }
}

spec fn has_cause(history: [Alphabet], site: Site) -> Bool {
  require is_new(history, site)

  has_rival(
    history[site.generation][site.letter],
    site.mark,
    history[site.generation][..site.letter],
  )
}

proof fn new_mark_has_cause(scripts: Scripts, id: ScriptId, site: Site) {
  require is_new(scripts.history(id), site)
  claim has_cause(scripts.history(id), site)

  (history, n) = (scripts.history(id), site.generation)
  if scripts.family.school_of(id) is some(school) {
    marks_have_rivals(history[n], history[n - 1], school, n, site.letter, site.mark)
  }
}

fn marking_at(history: [Alphabet], site: Site) -> Marking {
  proved require is_new(history, site) and has_cause(history, site)
  claim result.site == site and result.is_true_of(history)
  claim never panics

  alphabet = history[site.generation]
  letter = alphabet[site.letter]
  rival = closest(
    letter,
    alphabet[..site.letter].filter(other => other.marks == letter.marks[..site.mark]),
  )
  Marking { site, letter, sign: letter.marks[site.mark], rival }
}

fn closest(letter: Letter, others: [Letter]) -> Letter {
  claim others.has(result)
  claim every other in others {
    likeness(other.shape, letter.shape) <= likeness(result.shape, letter.shape)
  }

  others.max_by(other => likeness(other.shape, letter.shape)) else panic("every mark has a cause")
}
