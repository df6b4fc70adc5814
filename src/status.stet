// The status command, which says what's in service and which old answers may still be cached.
import io
import ./ledgers { Ledger }
import ./output
import ./published { Published }
import ./reports

// Reports on the named zones, or else on all of them. Returns true if every one is well.
pub fn run(top: Path, named: List<Text>) -> Bool {
  // One zone that isn't well is enough.
  claim if succeeds and result { report_on never returned false and report_on never failed _ }

  zones = if named.is_empty() { Published.open(top).zones_with_ledger_or_copy() } else { named }
  var is_ok = true
  for zone in zones {
    is_well = report_on(top, zone) catch failure {
      output.print_error(reports.failed(zone, reports.reason(() => fail failure)))
      false
    }

    if not is_well { is_ok = false }
  }

  is_ok
}

// Returns true if the zone's copy agrees with its ledger, and is owed no reload.
fn report_on(top: Path, zone: Str) -> Bool {
  // A status is of the ledger that's on the disk, and only if the copy agrees with it.
  claim before reports.status(_, ledger, now) {
    last Clock.now returned now
      and (last Published.ledger(_, name) returned some(saved)
        and name == zone
        and identical(saved, ledger))
      and last Published.is_in_step(_, name, checked) returned true
      and name == zone
      and identical(checked, ledger)
  }

  // A zone is never well while its ledger is marked for a reload.
  claim if succeeds and result {
    last Published.ledger(_, name) returned some(saved)
      and name == zone
      and saved.reload is :not_needed
  }

  found: Published? = Published.open(top) catch io.Error { reason: :missing, .. } { none }
  (some(folder), some(ledger)) = (found, found?.ledger(zone)) else {
    output.print_error(reports.no_ledger(zone))
    return false
  }

  state = compare_copy(folder, zone, ledger)
  match state {
    :in_step => for line in reports.status(zone, ledger, Clock.now()) { output.print(line) }
    :out_of_step => output.print(reports.out_of_step(zone))
    :unreadable(_) => {}  // Its error comes last.
  }

  // If old answers wait for the reload, the zone's other lines say why they have no expiry.
  is_owed_reload = ledger.reload is not :not_needed
  if is_owed_reload and ledger.pending.is_empty() { output.print(reports.owed_reload(zone)) }

  if state is :unreadable(why) { output.print_error(reports.failed(zone, why)) }
  state is :in_step and not is_owed_reload
}

type CopyState = in_step | out_of_step | unreadable(why: Text)

// This never fails, since an owed reload has to be shown whatever has become of the copy.
fn compare_copy(folder: Published, zone: Str, ledger: Ledger) -> CopyState {
  is_in_step = folder.is_in_step(zone, ledger) catch failure {
    return :unreadable(reports.reason(() => fail failure))
  }

  if is_in_step { :in_step } else { :out_of_step }
}
