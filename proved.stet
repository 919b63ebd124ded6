// Has `translate` proved for each type of index.

import ./triangles { Mesh, Options }

pub fn translate_u8(input: [u8], options: Options) -> Mesh { triangles.translate(input, options) }
pub fn translate_u16(input: [u16], options: Options) -> Mesh { triangles.translate(input, options) }
pub fn translate_u32(input: [u32], options: Options) -> Mesh { triangles.translate(input, options) }
