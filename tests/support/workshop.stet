// Another team's record type, for the tests. Its fields are private, so its line has to lend them.
import phases

pub type Welder { asset: Text, input: F32, serviced_in: Int }

pub Welder is phases.Rated {
  may read
  asset as :name, input as :volt_amperes
  skip serviced_in
}

pub fn Welder.new(asset: Str, input: F32) -> Welder { Welder { asset, input, serviced_in: 2026 } }
