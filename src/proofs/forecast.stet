// Why a batch that lacks a figure is found among the spares just when there's one in the yard.
part of forecast

spec fn are_gaps_of(spares: [Spare], forecast: Forecast) -> Bool {
  forecast.gaps.is_empty()
    == every spare in spares { not is_uncounted(spare.batch, spare.free, forecast.order) }
}

proof fn gaps_are_right(spares: [Spare], yard: Yard, earlier: [Promise], next: Forecast) {
  require are_spares(spares, next.order.kind, yard, earlier), are_gaps_of(spares, next)
  claim are_gaps_found(yard, earlier, next)

  prove every _, batch in yard.batches.by_name {
    if batch.kind == next.order.kind and yard.ledger.stock(batch.name) > 0 {
      any spare in spares { identical(spare.batch, batch) }
    }
  } by {
    has_spare(spares, next.order.kind, yard, earlier, batch)
  }
}
