// Turns opaque triangle meshes into line art for a parallel view.

pub module
