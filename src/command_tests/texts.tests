// Pieces of exports, and of summaries, that the command's tests share.

pub const titles = "Vd (V),Id (mA)\n"
pub const first_sweep = "0,0.01\n1,0.52\n2,0.71\n"
pub const second_sweep = "0,0.02\n1,0.63\n2,0.85\n"
pub const third_sweep = "0,0.03\n1,0.74\n2,0.99\n"

// Whole sweeps of Vd from 0 to 3.
pub const low_sweep = first_sweep + "3,0.75\n"
pub const middle_sweep = "0,0.02\n1,0.93\n2,1.41\n3,1.52\n"
pub const high_sweep = "0,0.03\n1,1.34\n2,2.12\n3,2.29\n"
pub const two_sweeps = "Vd,Vg,Id\n0,1,0\n1,1,1e-3\n2,1,1.5e-3\n0,2,0\n1,2,2e-3\n2,2,3e-3\n"

pub const short_returns = "Vd,Vg,Id\n0,1,0.01\n1,1,0.52\n2,1,0.71\n3,1,0.75\n2,1,0.72\n1,1,0.54\n"
  + "0,2,0.02\n1,2,0.93\n2,2,1.41\n3,2,1.52\n2,2,1.43\n"

pub const family = """
  시료: NMOS-7
  Vd (V),Vg (V),Id (mA)
  0,1,0.00
  1,1,0.52
  2,1,0.71
  1,1,0.55
  0,1,0.01
  Vd (V),Vg (V),Id (uA)
  0,2,3
  1,2,1000 C
  =end
  """

pub const unknown = "unknown: nothing says how far it should go"
