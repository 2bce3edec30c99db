import ../../src/orders { Stage }

pub view StageBadge(stage: Stage) {
  match stage {
    :ready => <span class="badge success">"Ready to pack"</span>
    :short => <span class="badge danger">"No longer fits"</span>
    :packed => <span class="badge hue-1">"Packed"</span>
    :canceled => <span class="badge">"Canceled"</span>
  }
}
