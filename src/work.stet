// What a crew can record about its work. These are fixed lists, because a cause that was spelled in
// two ways would be rated as two causes.
import json { Json }
import sql { Row }

pub type Cause = grease | roots | wipes | scale | silt | foreign_object | pipe_damage | other
pub Cause is Json, Row

pub type Method = plunging | rodding | snaking | jetting | root_cutting | chemical | other
pub Method is Json, Row

// Lasting work that a crew can advise, beyond clearing the blockage.
pub type Repair = relining | excavation | descaling | root_removal | grease_trap | other
pub Repair is Json, Row

// The customer's answer to that advice.
pub type Decision = accepted | declined
pub Decision is Json, Row
