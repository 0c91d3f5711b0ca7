import ./room_picker { RoomPicker }
import ./toolbox { Toolbox }
import ./wall { Wall }

view Page() {
  <main>
    <Wall/>
    <Toolbox/>
    <RoomPicker/>
  </main>
}
