// Turns opaque triangle meshes into line art for a parallel view.

pub module

import ./src/view as views

pub type View = views.View
pub type ViewError = views.ViewError
