// The picture or the work that a job is for, with this blend's blue in it.
import ../rules/jobs { Job }
import ../rules/pigment { Blend }
import ../rules/shop { Sale }
import ./wall { Fresco }
import ./works { TownWork }

pub view Artwork(job: Job, blend: Blend, sales: [Sale], ...div) {
  <div class="artwork" ...>
    match job {
      :chapel(order) => <Fresco
        picture={order.picture}
        sales={sales + [Sale { order, jar: blend, paid: 0 }]}
      />
      :town(commission) => <TownWork commission={commission} shade={blend.shade()}/>
    }
  </div>
}
