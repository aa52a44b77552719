// What the planner keeps of a class, and the rates and prices that follow from it.
part of attention

type ClassState {
  name: Text,
  purpose: Purpose,
  worth: F64,
  evidence: Evidence,
  reports: Int = 0,
  // How many rounds have begun with one of its items in service.
  rounds_in_service: Int = 0,
  // It's none if the guess is the user's own.
  slowing: Slowing?,
  // Fitting the rates is slow, so the result is kept for as long as it holds.
  fitted: ClassStatus? = none,
}
  // What's kept is never out of date.
  claim if @fitted is some(status) {
    identical(status, fit(@evidence, @purpose, @reports, @slowing))
  }

// A round in which a class can't be visited is no reason to doubt its guess.
fn ClassState.start_round(edit self, has_item_in_service: Bool) {
  claim identical(self, ClassState {
    ..old self,
    rounds_in_service: @rounds_in_service,
    slowing: @slowing,
    fitted: @fitted,
  })

  claim (@slowing is none) == (old @slowing is none)

  @rounds_in_service += Int(has_item_in_service)
  if edit @slowing is some(slowing) and F64(@rounds_in_service) >= 2.0 * slowing.rounds_run {
    slowing.rounds_run *= 2.0
    @fitted = none
  }

  @fitted = @status()
}

fn ClassState.status(self) -> ClassStatus {
  claim identical(result, fit(@evidence, @purpose, @reports, @slowing))

  @fitted else fit(@evidence, @purpose, @reports, @slowing)
}

fn fit(evidence: Evidence, purpose: Purpose, reports: Int, slowing: Slowing?) -> ClassStatus {
  claim result.reports == reports and identical(result.rates, evidence.likeliest_rates())
  claim identical(
    result.pricing_rates,
    evidence.rates_leaning(if purpose is :repair { :bad } else { :good }, slowing),
  )

  ClassStatus {
    rates: evidence.likeliest_rates(),
    pricing_rates: evidence.rates_leaning(whittle.worth_visiting(purpose), slowing),
    reports,
  }
}

fn ClassState.price(self, sighting: Sighting?) -> F64 {
  spec rates = fit(@evidence, @purpose, @reports, @slowing).pricing_rates
  claim identical(result, @worth * whittle.index(@purpose, rates, sighting))

  @worth * whittle.index(@purpose, @status().pricing_rates, sighting)
}
