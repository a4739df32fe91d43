// A petition as it's saved.
import ../share/measures { CostPerFoot, Share }

pub type RoadName = Text
  where not it.is_blank() and it.char_count() <= 80, "Enter a road's name of up to 80 characters."

pub type Description = Text where it.char_count() <= 2_000, "Keep this to 2,000 characters."

pub data Terms {
  road: RoadName,
  description: Description,
  cost_per_foot: CostPerFoot,
  required_share: Share,
}

pub data Petition { terms: Terms }
