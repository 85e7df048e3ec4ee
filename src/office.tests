import server/scenarios
import ./applications { Scene, ann_has_applied }
import ./main { play }
import ./people { id_of }
import ./statements { as_teacher, revise_to, writes }

with scenarios

fn dossier_of(scene: Scene) -> Dossier { scene.office.send(Server.office.dossier(scene.file_id)) }

// Ann's file is complete, as long as Eve counts as her employer.
pub fn ann_is_complete() -> Scene {
  scene = ann_has_applied()
  _ = writes(scene, "cal", ["Community member"])
  _ = writes(scene, "eve", ["Teacher", "Employer"])
  _ = writes(scene, "tom", ["Teacher"])
  scene
}

test "the office reads a file only while it's complete" {
  play(() => {
    scene = ann_has_applied()
    _ = writes(scene, "tom", ["Teacher"])
    _ = writes(scene, "eve", ["Employer", "Community member"])
    expect dossier_of(scene).seal == some(:incomplete) and dossier_of(scene).letters.is_empty()

    (cal, id) = writes(scene, "cal", ["Employer"])
    expect dossier_of(scene).seal is none
    expect dossier_of(scene).letters.map(letter => letter.name) == ["tom", "cal", "eve"]

    revise_to(cal, id, as_teacher)
    expect dossier_of(scene).letters.is_empty()
    scene.pass_deadline()
    expect dossier_of(scene).letters.is_empty()
  })
}

test "an applicant can't read their complete file, even after joining the office" {
  play(() => {
    scene = ann_is_complete()
    expect scene.ann.send(Server.office.dossier(scene.file_id)) fails e and e.kind is :forbidden
    scene.office.send(Server.people.set_role(id_of(scene.office, "ann"), each(:staff, :admin)))
    own = scene.ann.send(Server.office.dossier(scene.file_id))
    expect own.seal == some(:own_file) and own.letters.is_empty()
  })
}
