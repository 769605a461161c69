// What the scoreboard and the notebook share. Both tables' styles are in tables.css.
import fields
import extra/data_table { Column }

// The children are the table, and whatever goes below it.
pub view TableSection(title: Str, note: Str, children: view(), ...section) {
  <section class="table-section" ...>
    <header>
      <h2>{title}</h2>
      <small>{note}</small>
    </header>
    children()
  </section>
}

// The styles find a column by its `cell_class`, which data_table leaves off its heading. This puts
// it on the heading's button, or on the heading itself if that doesn't sort.
pub view ColumnHeading<T: fields.Fields + Owned + Copy>(
  table: data_table.table<T>,
  index: Int,
  column: Column,
) {
  if column.sortable {
    <data_table.Header table={table} index={index} column={column} class={column.cell_class}/>
  } else {
    <th scope="col" class={column.cell_class} class.numeric={column.numeric}>
      <span class.sr-only={column.is_actions}>{column.label}</span>
    </th>
  }
}
