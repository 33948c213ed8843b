// The job that a first visit opens with.
import ./cable { Access, Cable, RoadBox }
import ./job { Job }
import ./span { Hazard, Length, Span }

pub const title = "Harbor Road (an example)"

pub fn harbor_road() -> Job {
  boxes: List<RoadBox> = [
    box(1, "Cabinet apron", 10),
    box(2, "Pharmacy", 45),
    box(3, "Bus shelter", 60, hazards: [:old_splice]),
    box(4, "Library lawn", 55, access: :buried),
    box(5, "Mill St corner", 50),
    box(6, "Mill St turn lane", 15, access: :in_lane),
    box(7, "Bakery", 25),
    box(8, "New hydrant", 60, hazards: [:digging]),
    box(9, "Depot driveway", 45, access: :in_lane),
    box(10, "Creek culvert", 50, hazards: [:flooding]),
    box(11, "Park gate", 40, hazards: [:flooding, :old_splice]),
    box(12, "School crossing", 55),
  ]
  Job(title, Cable(boxes, Span { length: 10 }, :meters), ["Orange", "Blue"])
}

fn box(
  id: Int,
  landmark: Str,
  length: Length,
  access: Access = :sidewalk,
  hazards: List<Hazard> = [],
) -> RoadBox {
  RoadBox { id, landmark, access, span: Span { length, hazards } }
}
