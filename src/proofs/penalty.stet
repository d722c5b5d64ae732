part of penalty

// The incidents have their earlier terms, and there's one more if the post opened one.
pub spec fn is_grown(
  incidents: [Incident],
  earlier: [Incident],
  post: Text,
  sanction: Sanction?,
  now: Moment,
) -> Bool {
  incidents.size == earlier.size + (if sanction is none { 0 } else { 1 })
    and (every at, was in earlier {
      was.opened_by != post
        and incidents[at].opened_by == was.opened_by
        and incidents[at].sanction == was.sanction
        and incidents[at].imposed_at == was.imposed_at
    })
    and if sanction is some(imposed) {
      opened = incidents[earlier.size]
      opened.opened_by == post and opened.sanction == imposed and opened.imposed_at == now
    } else {
      true
    }
}

// The block is as called for, and has gained just the term of any incident that the post opened.
pub spec fn Penalty.keeps_up_with(
  self,
  incidents: [Incident],
  was: Penalty,
  earlier: [Incident],
  post: Text,
  now: Moment,
) -> Bool {
  is_justified(@block.end, @feature, incidents, now)
    and ends_as_called_for(@block.end, incidents, @credits, @feature, now)
    and every time: Moment {
      is_new = any incident in incidents {
        incident.opened_by == post and restricts(incident, @feature, time)
      }

      if time >= now {
        is_running(@block.end, time) == (is_running(was.block.end, time) or is_new)
          and is_restricted(incidents, @feature, time)
            == (is_restricted(earlier, @feature, time) or is_new)
      }
    }
}

pub proof fn a_removal_keeps_up(
  penalty: Penalty,
  was: Penalty,
  incidents: [Incident],
  earlier: [Incident],
  post: Text,
  sanction: Sanction?,
  now: Moment,
) {
  require penalty.adds(post, sanction, was, now), is_grown(incidents, earlier, post, sanction, now)
  require is_justified(was.block.end, was.feature, earlier, now)
  require ends_as_called_for(was.block.end, earlier, was.credits, was.feature, now)

  claim penalty.keeps_up_with(incidents, was, earlier, post, now)
}
