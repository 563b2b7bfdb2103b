// The trial results, and what follows from them whatever the farm.
import ../made_up { made_up_archive }
import ../published { published_table }
import ../seasons { driest_years, seasons_of }

pub live archive = made_up_archive()
pub live years = seasons_of(@archive)
pub live dry_years = driest_years(@archive)
pub live listings = published_table(@archive)
