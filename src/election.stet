// The contest: who stands, which regions vote, and what it takes to win.
import json { Json }

// Names a candidate, a region, a district or a station. There's only one way to spell each, so two
// that look alike can't be counted apart.
pub type Code = Text where is_code(it), "must be 1 to 40 lower-case letters, digits or hyphens"

fn is_code(text: Str) -> Bool {
  1 <= text.size <= 40 and text.bytes.all(byte => byte is 'a'..='z' | '0'..='9' | '-')
}

pub type Name = Text
  where not it.is_blank() and it.char_count() <= 200, "must be 1 to 200 characters"

pub data Candidate is Json { code: Code, name: Name }

pub type Candidates = List<Candidate>
  where 2 <= it.size <= 100 and are_distinct(it.map(candidate => candidate.code)),
    "must be 2 to 100 candidates with different codes"

pub type Regions = List<Code>
  where 1 <= it.size <= 200 and are_distinct(it), "must be 1 to 200 different codes"

pub fn are_distinct(codes: [Code]) -> Bool { Set.of(codes).size == codes.size }

// A share of a region's valid votes, in hundredths of a percent.
pub type BasisPoints = Int where 1 <= it <= 10_000
pub type RegionCount = Int where 1 <= it <= 200

// Besides leading nationally, a winner needs at least this share in at least this many regions.
pub data WinningRule is Json { min_share_basis_points: BasisPoints, min_regions: RegionCount }

// Everywhere else, a candidate's votes are found by their position in `candidates`.
pub data Election { name: Name, candidates: Candidates, regions: Regions, rule: WinningRule }
  where rule.min_regions <= regions.size, "needs more regions to win than it has"

pub Election is Json

// So a code and a position always name the same candidate.
pub proof fn Election.codes_differ(self) {
  claim every i in 0..@candidates.size, j in 0..i { @candidates[i].code != @candidates[j].code }
}
