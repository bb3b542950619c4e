import ./knock_ons { all_flights }
import ./stories { all_deliveries }

pub fn all_episodes() -> List<Episode> {
  all_deliveries().map(it => Episode.favor(it)) + all_flights().map(it => Episode.knock_on(it))
}
